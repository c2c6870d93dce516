import shading { vec2 }
import ../helpers/signs { clip_places, ends_of, lit_links, run, straight_tube, two_tubes }
import ../helpers/worlds {
  bare_wall, draw_with, hold_tool, run_ticks, use_tool, wall_of_copies, wall_with_line,
}
import ../rules/gas { Mix }
import ../rules/meter
import ../rules/spark { Spark }
import ../rules/tube { ticks_per_second }
import ../shop/gallery { Design }
import ../wiring

// It shows the wall from x = -20 to x = 180, and some of the street above and below that.
const window = Camera2d { top_left: vec2(-20, -10), size: vec2(200, 125) }

fn dragged_by(shift: Vec2, tube: Size = 0) -> Outline {
  Outline { tube, from: vec2(40, 30), to: vec2(40, 30) + shift }
}

test "an outline stops at each edge, and slides along it" {
  // The tube runs from (20, 30) to (60, 30).
  (drag, shift) = each(
    (vec2(7, -9), vec2(7, -9)),
    (vec2(7, -35), vec2(7, -30)),
    (vec2(7, 65), vec2(7, 60)),
    (vec2(-50, 9), vec2(-40, 9)),
    (vec2(130, 9), vec2(120, 9)),
    (vec2(130, 65), vec2(120, 60)),
  )
  expect dragged_by(drag).shift(two_tubes(), window) == shift
}

test "a copy has to be four units away, in any direction" {
  var sign = two_tubes()
  near = dragged_by(each(vec2(0, 0), vec2(3.99, 0), vec2(0, -3.99), vec2(-2.8, 2.8)))
  expect hang(edit sign, near, window) fails Refusal.too_near
  expect sign == two_tubes()

  for shift in [vec2(4, 0), vec2(0, -4), vec2(-2.9, 2.9)] {
    hang(edit sign, dragged_by(shift), window)
  }

  expect sign.tubes.size == 5
}

test "it's the outline that has to move, and not just the pointer" {
  var sign = Sign { tubes: [straight_tube(vec2(40, 20), vec2(40, 87), :neon)] }
  expect hang(edit sign, dragged_by(vec2(0, 50)), window) fails Refusal.too_near
}

fn tubes_of(cell_counts: [Size]) -> Sign {
  Sign {
    tubes: cell_counts.map(
      count => straight_tube(vec2(0, 30), vec2(F32(count - 1) * 2, 30), :neon)
    ),
  }
}

test "a copy may take the wall's last cell, and no more" {
  var sign = tubes_of([50, 500, 500, 500])
  hang(edit sign, dragged_by(vec2(0, 10)), window)
  expect sign.tubes.sum(tube => tube.glass.cells.size) == 1600

  sign = tubes_of([51, 500, 500, 499])
  expect hang(edit sign, dragged_by(vec2(0, 10)), window) fails Refusal.wall_full
  expect sign == tubes_of([51, 500, 500, 499])
}

test "the copy of a burning tube is dark and empty, and the others burn on" {
  var sign = two_tubes()
  run(edit sign, 1)
  burning = copy sign.tubes
  hang(edit sign, dragged_by(vec2(0, 20)), window)
  made = sign.tubes[2]
  expect sign.tubes[..2] == burning and burning[0].sparks.all(state => state.is_lit())
  expect made.sparks == List.filled(20, Spark()) and made.charges == two_tubes().tubes[0].charges
}

// The ready-made signs have forks, loops, paint and flashers.
test "any ready-made tube's copy has its shape, and is all on the wall and in the window" (
  design: Design,
  choice: u8,
  across: i8,
  down: i8,
) {
  set_time_limit(2m)
  var sign = design.sign()
  if design == :bare { return }
  outline = dragged_by(vec2(F32(across), F32(down)), tube: choice % sign.tubes.size)
  shift = outline.shift(sign, window)
  hang(edit sign, outline, window) catch refusal {
    expect refusal == :too_near and shift.length() < 4 and sign == design.sign()
    return
  }

  (tube, made) = (sign.tubes[outline.tube], sign.tubes[sign.tubes.size - 1])
  expect made.glass.links == tube.glass.links
  expect (made.anode, made.cathodes, made.flasher) == (tube.anode, tube.cathodes, tube.flasher)
  for k, cell in made.glass.cells {
    was = tube.glass.cells[k]
    expect (cell.at, cell.mix, cell.is_painted) == (was.at + shift, was.mix, was.is_painted)
    expect -20.001 < cell.at.x < 180.001 and 0 <= cell.at.y <= 90
  }
}

const twenty_down = [vec2(50, 45), vec2(50, 65)]

test "a copy has its tube's gas and not the chosen one, and burns on its own supply" {
  var world = wall_with_line(limit: 0)
  world.settings.kind = :argon
  line = copy world.sign
  hold_tool(edit world, :copy, [vec2(50, 45), vec2(55, 65)])
  expect world.sign == line

  world.apply(:release)
  [first, made] = world.sign.tubes else panic("there are two tubes")
  expect first == line.tubes[0] and ends_of(made) == [vec2(25, 65), vec2(145, 65)]
  expect made.anode == 0 and made.glass.cells.all(cell => cell.mix == Mix.pure(:neon))
  expect wiring.supplies(world.sign)[0] != wiring.supplies(world.sign)[1]

  var sign = copy world.sign
  run(edit sign, 5)
  expect sign.tubes.map(lit_links) == [60, 60] and meter.read(sign).entered == 300
  run(edit sign, 1)
  expect meter.read(sign).entered == 360
}

test "a copy takes up its tube's round as that is on release, and they flash in step" {
  var world = wall_with_line(clips: [60, 100], limit: 0)
  use_tool(edit world, :flash, [vec2(80, 45)])
  run_ticks(edit world, 180)
  hold_tool(edit world, :copy, twenty_down)
  run_ticks(edit world, 120)
  world.apply(:release)
  expect clip_places(world.sign.tubes[1]) == [vec2(60, 65), vec2(100, 65), vec2(140, 65)]
  expect world.sign.tubes.all(tube => tube.ticks_into_round == 300 and tube.beat() == :cathode(60))

  var sign = copy world.sign
  for round in 1..=3 {
    for _ in 0..4 * ticks_per_second {
      sign.tick(30)
      expect sign.tubes[0].beat() == sign.tubes[1].beat()
    }

    expect meter.read(sign).entered == 180 * round
  }
}

test "a word's copy has each cell's paint and gas as they are on release, and its loose clip" {
  var world = bare_wall(limit: 0)
  world.apply(:spell("OPEN"))
  places = world.sign.tubes[0].glass.cells.map(cell => cell.at)
  world.settings.kind = :argon
  hold_tool(edit world, :fill, [places[20]])
  run_ticks(edit world, 20)
  hold_tool(edit world, :pump, [places[90]])
  run_ticks(edit world, 60)
  use_tool(edit world, :hand, [places[0], vec2(10, 10)])

  hold_tool(edit world, :copy, [places[50], places[50] + vec2(0, 25)])
  pressed = copy world.sign.tubes[0].glass
  run_ticks(edit world, 60)
  world.apply(:release)
  [word, made] = world.sign.tubes else panic("there are two tubes")
  expect word.glass != pressed and word.glass.cells.any(cell => cell.is_painted)
  expect made.glass.cells.size == places.size
  for k, cell in made.glass.cells {
    above = word.glass.cells[k]
    expect (cell.mix, cell.is_painted) == (above.mix, above.is_painted)
    expect (cell.at - above.at - vec2(0, 25)).length() < 0.001
  }

  loose = world.leads().filter(lead => lead.is_loose())
  expect loose.map(lead => (lead.electrode.tube, lead.electrode.pole)) == [(0, :anode), (1, :anode)]
}

test "a copy whose end meets its tube's isn't welded to it" {
  set_time_limit(2m)
  var world = bare_wall(limit: 0)
  use_tool(edit world, :draw, [vec2(20, 45), vec2(60, 45)])
  use_tool(edit world, :copy, [vec2(30, 45), vec2(70, 45)])
  world.settings.kind = :argon
  hold_tool(edit world, :fill, [vec2(90, 45)])
  run_ticks(edit world, ticks_per_second)
  world.apply(:release)
  run_ticks(edit world, 60 * ticks_per_second)

  [first, made] = world.sign.tubes else panic("there are two tubes")
  expect ends_of(made) == [vec2(60, 45), vec2(100, 45)]
  expect made.glass.cells.all(cell => cell.mix.amount(:argon) > 0)
  expect first.glass.cells.all(cell => cell.mix == Mix.pure(:neon))
}

test "a copy that's dragged toward the pavement stops at the foot of the wall" {
  var world = bare_wall(limit: 0)
  use_tool(edit world, :draw, [vec2(40, 20), vec2(40, 60)])
  use_tool(edit world, :copy, [vec2(40, 25), vec2(80, 85)])
  expect ends_of(world.sign.tubes[1]) == [vec2(80, 50), vec2(80, 90)]
}

test "a copy's outline goes on with the pointer, until the outline itself meets the wall's foot" {
  var world = bare_wall()
  draw_with(edit world, :neon, [vec2(20, 84), vec2(140, 84)])
  use_tool(edit world, :copy, [vec2(50, 87), vec2(50, 100)])
  expect ends_of(world.sign.tubes[1]) == [vec2(20, 90), vec2(140, 90)]
}

test "a copy stops at the window's side, even if the window has changed since the last move" {
  (aspect, edge) = each((F32(1.6), F32(178)), (F32(0.5), F32(162)))
  var world = wall_with_line(limit: 0)
  world.resize(1.6)
  hold_tool(edit world, :copy, [vec2(50, 45), vec2(170, 65)])
  world.resize(aspect)
  world.apply(:release)
  expect ends_of(world.sign.tubes[1]) == [vec2(edge - 120, 65), vec2(edge, 65)]
}

test "a short drag is refused, one on no glass does nothing, and neither is a step of undo" {
  var world = wall_with_line(limit: 0)
  line = copy world.sign
  expect use_tool(edit world, :copy, [vec2(50, 45), vec2(52, 45)]) fails Refusal.too_near
  expect use_tool(edit world, :copy, [
    vec2(50, 45), vec2(170, 90), vec2(52, 45),
  ]) fails Refusal.too_near
  use_tool(edit world, :copy, [vec2(50, 20), vec2(50, 30)])
  use_tool(edit world, :copy, [vec2(50, 20), vec2(50, 45), vec2(50, 65)])
  expect world.sign == line and world.edits == 1
  world.apply(:undo)
  expect world.sign.tubes.is_empty()
}

test "a drag of just four units is enough, wherever it starts" {
  shift = each(vec2(4, 0), vec2(-4, 0), vec2(0, 4), vec2(0, -4))
  aspect: F32 = each(1.6, 1280.0 / 720)
  for x in 20..=140 {
    var world = wall_with_line(limit: 0)
    world.resize(aspect)
    use_tool(edit world, :copy, [vec2(F32(x), 45), vec2(F32(x), 45) + shift])
    expect world.sign.tubes.size == 2
  }
}

test "the wall has room for 25 copies of the line, whose supplies share sixteen places" {
  var world = wall_of_copies()
  full = copy world.sign
  expect full.tubes.map(tube => tube.glass.cells.size) == List.filled(26, 61)
  expect use_tool(edit world, :copy, [vec2(50, 45), vec2(50, 20)]) fails Refusal.wall_full
  expect world.sign == full and world.edits == 26

  places = wiring.supplies(full)
  for k, place in places { expect places[..k].has(place) == (k >= 16) }
}

test "a copy can be copied, and then cut without harm to the others" {
  var world = wall_with_line(limit: 0)
  use_tool(edit world, :copy, twenty_down)
  use_tool(edit world, :clip, [vec2(60, 65)])
  use_tool(edit world, :copy, [vec2(50, 65), vec2(50, 85)])
  [first, _, third] = copy world.sign.tubes else panic("there are three tubes")
  expect clip_places(third) == [vec2(60, 85), vec2(140, 85)]

  use_tool(edit world, :cut, [vec2(80, 65)])
  expect world.sign.tubes.size == 4 and world.sign.tubes.has(first) and world.sign.tubes.has(third)
}
