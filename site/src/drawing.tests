// Lines that are drawn as a person would, and the glass that they join.
import shading { Vec2, vec2 }
import ./helpers/signs { clip_places, has_only, place_of }
import ./helpers/worlds { bare_wall, draw_with, use_tool }
import ./rules/glass { Link }
import ./rules/tube { Tube }
import ./tools/welding { Refusal }
import ./world

fn last_place(tube: Tube) -> Vec2 { place_of(tube, tube.glass.cells.size - 1) }

// It goes back and forth between x = 10 and x = 150, ten units at a time, in rows from y = 5 down.
fn rows_until(stop: Vec2) -> List<Vec2> {
  var line = List<Vec2>()
  for row in 0..7 {
    for step in 0..15 {
      at = vec2(F32(if row % 2 == 0 { 1 + step } else { 15 - step }) * 10, F32(row) * 10 + 5)
      line.push(at)
      if at == stop { return line }
    }
  }

  panic("no row goes there")
}

test "a stroke that's too long is refused whole, and a shorter one passes over a tube" {
  var world = bare_wall()
  draw_with(edit world, :argon, [vec2(80, 59), vec2(80, 71)])
  before = copy world.sign
  expect draw_with(edit world, :neon, rows_until(vec2(150, 65))) fails Refusal.tube_too_long
  expect world.sign == before and world.edits == 1

  draw_with(edit world, :neon, rows_until(vec2(100, 65)))
  [crossed, made] = world.sign.tubes else panic("there are two tubes")
  expect crossed == before.tubes[0] and crossed.glass.cells.size == 7
  expect last_place(made) == vec2(100, 65) and has_only(made, :neon)
}

// A zigzag of this many rows, each 140 long, and then a few slight moves of the hand.
type Rows = Size where 1 <= it <= 9
type Tremors = List<i8> where it.size <= 3

test "a line ends where it's let go, unless it's too long for a tube" (
  rows: Rows,
  tremors: Tremors,
) {
  var line = List.filled_by(rows + 1, k => vec2(10 + F32(k % 2) * 140, 5 + F32(k) * 8))
  for tremor in tremors { line.push(line[line.size - 1] + vec2(0, F32(tremor) / 128)) }

  var world = bare_wall()
  if rows > 7 {
    expect draw_with(edit world, :neon, line) fails Refusal.tube_too_long
    expect world.sign.tubes.is_empty()
  } else {
    draw_with(edit world, :neon, line)
    cells = world.sign.tubes[0].glass.cells
    expect (cells[cells.size - 1].at - line[line.size - 1]).length() < 0.001
  }
}

test "a line that starts on a tube joins that one, though another's side is nearer than its end" (
  is_outward: Bool,
) {
  var world = bare_wall()
  draw_with(edit world, :neon, [vec2(20, 45), vec2(80, 45)])
  draw_with(edit world, :argon, [vec2(74, 20), vec2(74, 70)])
  line: List<Vec2> = [vec2(76.5, 45), vec2(110, 20)]
  draw_with(edit world, :neon, if is_outward { line } else { line.reversed() })
  [crossing, joined] = world.sign.tubes else panic("there are two tubes")
  expect crossing.glass.cells.size == 26 and has_only(crossing, :argon)
  expect place_of(joined, 30) == vec2(80, 45) and last_place(joined) == vec2(110, 20)
  expect joined.glass.links.has(Link { a: 30, b: 31 }) and has_only(joined, :neon)
}

test "a line from the storm's cloud joins the cloud, and not the lightning's pipe behind it" {
  var world = bare_wall()
  world.apply(:hang(:storm))
  before = copy world.sign.tubes
  draw_with(edit world, :neon, [vec2(85.5, 28), vec2(130, 40)])
  expect world.sign.tubes[..3] == before[1..] and world.sign.tubes.size == 4
  cloud = before[0].glass.cells
  expect world.sign.tubes[3].glass.cells[..cloud.size] == cloud
}

test "a line from a copy joins the copy, though its tube's end is in the same place as its own" {
  var world = bare_wall()
  draw_with(edit world, :neon, [vec2(20, 45), vec2(60, 45)])
  use_tool(edit world, :copy, [vec2(30, 45), vec2(70, 45)])
  draw_with(edit world, :helium, [vec2(63.5, 45), vec2(63.5, 70)])
  [first, joined] = world.sign.tubes else panic("there are two tubes")
  expect first.glass.cells.size == 21 and has_only(first, :neon)
  expect place_of(first, 0) == vec2(20, 45) and clip_places(first) == [vec2(60, 45)]
  expect place_of(joined, 20) == vec2(100, 45) and not has_only(joined, :neon)
}
