// Tubes that are copied, as a person would.
import shading { vec2 }
import ./helpers/signs { clip_places, ends_of, lit_links, run }
import ./helpers/worlds {
  bare_wall, hold_tool, run_ticks, use_tool, wall_of_copies, wall_with_line,
}
import ./rules/gas { Mix }
import ./rules/meter
import ./rules/sign
import ./rules/tube { ticks_per_second }
import ./tools/welding { Refusal }
import ./wiring
import ./world

const twenty_down = [vec2(50, 45), vec2(50, 65)]

test "a copy has its tube's gas and not the chosen one, and burns on its own supply" {
  var world = wall_with_line(limit: 0)
  world.settings.kind = :argon
  line = copy world.sign
  hold_tool(edit world, :copy, [vec2(50, 45), vec2(55, 65)])
  expect world.sign == line

  world.apply(:release)
  [first, made] = world.sign.tubes else panic("there are two tubes")
  expect first == line.tubes[0] and ends_of(made) == [vec2(25, 65), vec2(145, 65)]
  expect made.anode == 0 and made.glass.cells.all(cell => cell.mix == Mix.pure(:neon))
  expect wiring.supplies(world.sign)[0] != wiring.supplies(world.sign)[1]

  var sign = copy world.sign
  run(edit sign, 5)
  expect sign.tubes.map(lit_links) == [60, 60] and meter.read(sign).entered == 300
  run(edit sign, 1)
  expect meter.read(sign).entered == 360
}

test "a copy takes up its tube's round as that is on release, and they flash in step" {
  var world = wall_with_line(clips: [60, 100], limit: 0)
  use_tool(edit world, :flash, [vec2(80, 45)])
  run_ticks(edit world, 180)
  hold_tool(edit world, :copy, twenty_down)
  run_ticks(edit world, 120)
  world.apply(:release)
  expect clip_places(world.sign.tubes[1]) == [vec2(60, 65), vec2(100, 65), vec2(140, 65)]
  expect world.sign.tubes.all(tube => tube.ticks_into_round == 300 and tube.beat() == :cathode(60))

  var sign = copy world.sign
  for round in 1..=3 {
    for _ in 0..4 * ticks_per_second {
      sign.tick(30)
      expect sign.tubes[0].beat() == sign.tubes[1].beat()
    }

    expect meter.read(sign).entered == 180 * round
  }
}

test "a word's copy has each cell's paint and gas as they are on release, and its loose clip" {
  var world = bare_wall(limit: 0)
  world.apply(:spell("OPEN"))
  places = world.sign.tubes[0].glass.cells.map(cell => cell.at)
  world.settings.kind = :argon
  hold_tool(edit world, :fill, [places[20]])
  run_ticks(edit world, 20)
  hold_tool(edit world, :pump, [places[90]])
  run_ticks(edit world, 60)
  use_tool(edit world, :hand, [places[0], vec2(10, 10)])

  hold_tool(edit world, :copy, [places[50], places[50] + vec2(0, 25)])
  pressed = copy world.sign.tubes[0].glass
  run_ticks(edit world, 60)
  world.apply(:release)
  [word, made] = world.sign.tubes else panic("there are two tubes")
  expect word.glass != pressed and word.glass.cells.any(cell => cell.is_painted)
  expect made.glass.cells.size == places.size
  for k, cell in made.glass.cells {
    above = word.glass.cells[k]
    expect (cell.mix, cell.is_painted) == (above.mix, above.is_painted)
    expect (cell.at - above.at - vec2(0, 25)).length() < 0.001
  }

  loose = world.leads().filter(lead => lead.is_loose())
  expect loose.map(lead => (lead.electrode.tube, lead.electrode.pole)) == [(0, :anode), (1, :anode)]
}

test "a copy whose end meets its tube's isn't welded to it" {
  set_time_limit(2m)
  var world = bare_wall(limit: 0)
  use_tool(edit world, :draw, [vec2(20, 45), vec2(60, 45)])
  use_tool(edit world, :copy, [vec2(30, 45), vec2(70, 45)])
  world.settings.kind = :argon
  hold_tool(edit world, :fill, [vec2(90, 45)])
  run_ticks(edit world, ticks_per_second)
  world.apply(:release)
  run_ticks(edit world, 60 * ticks_per_second)

  [first, made] = world.sign.tubes else panic("there are two tubes")
  expect ends_of(made) == [vec2(60, 45), vec2(100, 45)]
  expect made.glass.cells.all(cell => cell.mix.amount(:argon) > 0)
  expect first.glass.cells.all(cell => cell.mix == Mix.pure(:neon))
}

test "a copy that's dragged toward the pavement stops at the foot of the wall" {
  var world = bare_wall(limit: 0)
  use_tool(edit world, :draw, [vec2(40, 20), vec2(40, 60)])
  use_tool(edit world, :copy, [vec2(40, 25), vec2(80, 85)])
  expect ends_of(world.sign.tubes[1]) == [vec2(80, 50), vec2(80, 90)]
}

test "a copy stops at the window's side, even if the window has changed since the last move" {
  (aspect, edge) = each((F32(1.6), F32(178)), (F32(0.5), F32(162)))
  var world = wall_with_line(limit: 0)
  world.resize(1.6)
  hold_tool(edit world, :copy, [vec2(50, 45), vec2(170, 65)])
  world.resize(aspect)
  world.apply(:release)
  expect ends_of(world.sign.tubes[1]) == [vec2(edge - 120, 65), vec2(edge, 65)]
}

test "a short drag is refused, one on no glass does nothing, and neither is a step of undo" {
  var world = wall_with_line(limit: 0)
  line = copy world.sign
  expect use_tool(edit world, :copy, [vec2(50, 45), vec2(52, 45)]) fails Refusal.too_near
  expect use_tool(edit world, :copy, [
    vec2(50, 45), vec2(170, 90), vec2(52, 45),
  ]) fails Refusal.too_near
  use_tool(edit world, :copy, [vec2(50, 20), vec2(50, 30)])
  use_tool(edit world, :copy, [vec2(50, 20), vec2(50, 45), vec2(50, 65)])
  expect world.sign == line and world.edits == 1
  world.apply(:undo)
  expect world.sign.tubes.is_empty()
}

test "a drag of just four units is enough, wherever it starts" {
  shift = each(vec2(4, 0), vec2(-4, 0), vec2(0, 4), vec2(0, -4))
  aspect: F32 = each(1.6, 1280.0 / 720)
  for x in 20..=140 {
    var world = wall_with_line(limit: 0)
    world.resize(aspect)
    use_tool(edit world, :copy, [vec2(F32(x), 45), vec2(F32(x), 45) + shift])
    expect world.sign.tubes.size == 2
  }
}

test "the wall has room for 25 copies of the line, whose supplies share sixteen places" {
  var world = wall_of_copies()
  full = copy world.sign
  expect full.tubes.map(tube => tube.glass.cells.size) == List.filled(26, 61)
  expect use_tool(edit world, :copy, [vec2(50, 45), vec2(50, 20)]) fails Refusal.wall_full
  expect world.sign == full and world.edits == 26

  places = wiring.supplies(full)
  for k, place in places { expect places[..k].has(place) == (k >= 16) }
}

test "a copy can be copied, and then cut without harm to the others" {
  var world = wall_with_line(limit: 0)
  use_tool(edit world, :copy, twenty_down)
  use_tool(edit world, :clip, [vec2(60, 65)])
  use_tool(edit world, :copy, [vec2(50, 65), vec2(50, 85)])
  [first, _, third] = copy world.sign.tubes else panic("there are three tubes")
  expect clip_places(third) == [vec2(60, 85), vec2(140, 85)]

  use_tool(edit world, :cut, [vec2(80, 65)])
  expect world.sign.tubes.size == 4 and world.sign.tubes.has(first) and world.sign.tubes.has(third)
}
