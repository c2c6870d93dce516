// Lines that are drawn as a person would, and the glass that they join.
import shading { Vec2, vec2 }
import ./clips { place_of }
import ./rules/gas { Gas, Mix }
import ./rules/sign { Sign }
import ./rules/tube { Tube }
import ./tools/welding { Refusal }
import ./world { World, flick_tool }

// It's in a window of 1280 × 720.
pub fn bare_wall() -> World {
  var world = World(sign: Sign {})
  world.resize(1280.0 / 720)
  world
}

pub fn draw_with(edit world: World, kind: Gas, line: [Vec2]) {
  world.settings.kind = kind
  flick_tool(edit world, :draw, line)
}

pub fn has_only(tube: Tube, kind: Gas) -> Bool {
  tube.glass.cells.all(cell => cell.mix == Mix.pure(kind))
}

fn last_place(tube: Tube) -> Vec2 { place_of(tube, tube.glass.cells.size - 1) }

// It goes back and forth between x = 10 and x = 150, ten units at a time, in rows from y = 5 down.
fn rows_until(stop: Vec2) -> List<Vec2> {
  var line = List<Vec2>()
  for row in 0..7 {
    for step in 0..15 {
      at = vec2(F32(if row % 2 == 0 { 1 + step } else { 15 - step }) * 10, F32(row) * 10 + 5)
      line.push(at)
      if at == stop { return line }
    }
  }

  panic("no row goes there")
}

test "a stroke that's too long is refused whole, and a shorter one passes over a tube" {
  var world = bare_wall()
  draw_with(edit world, :argon, [vec2(80, 59), vec2(80, 71)])
  before = copy world.sign
  expect draw_with(edit world, :neon, rows_until(vec2(150, 65))) fails Refusal.tube_too_long
  expect world.sign == before and world.edits == 1

  draw_with(edit world, :neon, rows_until(vec2(100, 65)))
  [crossed, made] = world.sign.tubes else panic("there are two tubes")
  expect crossed == before.tubes[0] and crossed.glass.cells.size == 7
  expect last_place(made) == vec2(100, 65) and has_only(made, :neon)
}

// A zigzag of this many rows, each 140 long, and then a few slight moves of the hand.
type Rows = Size where 1 <= it <= 9
type Tremors = List<i8> where it.size <= 3

test "a line ends where it's let go, unless it's too long for a tube" (
  rows: Rows,
  tremors: Tremors,
) {
  var line = List.filled_by(rows + 1, k => vec2(10 + F32(k % 2) * 140, 5 + F32(k) * 8))
  for tremor in tremors { line.push(line[line.size - 1] + vec2(0, F32(tremor) / 128)) }

  var world = bare_wall()
  if rows > 7 {
    expect draw_with(edit world, :neon, line) fails Refusal.tube_too_long
    expect world.sign.tubes.is_empty()
  } else {
    draw_with(edit world, :neon, line)
    cells = world.sign.tubes[0].glass.cells
    expect (cells[cells.size - 1].at - line[line.size - 1]).length() < 0.001
  }
}
