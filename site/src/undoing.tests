// Presses that leave the sign as they found it, and so have to keep Redo.
import shading { Vec2, vec2 }
import ./helpers/worlds { bare_wall, draw_with, hold_tool, run_ticks, use_tool, wall_with_line }
import ./rules/tube { ticks_per_second }
import ./saving
import ./tools/bench { Tool }
import ./tools/welding { Refusal }
import ./world { World }

type Line = steady | blending | flashing

// The line runs from (20, 45) to (140, 45) and is burning. A second tube has been drawn and undone.
fn with_redo_waiting(line: Line) -> World {
  var world = wall_with_line()
  if line == :flashing { use_tool(edit world, :flash, [vec2(80, 45)]) }
  if line == :blending {
    world.settings.kind = :argon
    hold_tool(edit world, :fill, [vec2(80, 45)])
  }

  run_ticks(edit world, 30)
  draw_with(edit world, :neon, [vec2(20, 70), vec2(140, 70)])
  world.apply(:undo)
  world
}

fn redoes_second_tube(take world: World) -> Bool {
  world.apply(:redo)
  world.sign.tubes.size == 2
}

test "a pull that goes back to where it began keeps Redo" (line: Line) {
  var world = with_redo_waiting(line)
  use_tool(edit world, :bend, [vec2(80, 45), vec2(80, 30), vec2(80, 45)], ticks: ticks_per_second)
  expect redoes_second_tube(world)
}

// The arrow keys add up their steps, so they come back to a hair from where they began.
test "a pull that goes back but for rounding keeps Redo" {
  var world = with_redo_waiting(:steady)
  use_tool(edit world, :bend, [vec2(80, 45), vec2(80, 30), vec2(80.0001, 45.0001)], ticks: 1)
  expect redoes_second_tube(world)
}

test "a clip that's slid away and back keeps Redo, unless that starts a new round" (line: Line) {
  var world = with_redo_waiting(line)
  use_tool(edit world, :hand, [vec2(140, 45), vec2(130, 45), vec2(140, 45)], ticks: 20)
  expect redoes_second_tube(world) == (line != :flashing)
  if line == :flashing {
    world.apply(:undo)
    expect world.sign == with_redo_waiting(line).sign
  }
}

test "a short line across a tube's end is refused, and leaves its round and Redo alone" {
  var world = with_redo_waiting(:flashing)
  before = copy world.sign
  expect draw_with(edit world, :neon, [vec2(136.5, 45), vec2(143.5, 45)]) fails Refusal.too_short
  expect world.sign == before and before.tubes[0].glass.cells.size == 61
  expect before.tubes[0].ticks_into_round == 30 and redoes_second_tube(world)
}

// These are on the line or above it, and several are near its end.
data Place { x: Size where it < 5, is_above: Bool }
type Places = List<Place> where it.size <= 2

const columns: [F32; 5] = [140, 136.5, 143.5, 130, 80]

fn Place.at(self) -> Vec2 {
  vec2(columns[@x], if @is_above { 30 } else { 45 })
}

fn rounds_of(world: World) -> List<Size> { world.sign.tubes.map(tube => tube.ticks_into_round) }

test "a press makes a step of undo just if the sign ends up other than time alone would leave it" (
  line: Line,
  start: Place,
  passed: Places,
  goes_back: Bool,
) {
  set_time_limit(2m)
  places = ([start] + passed + (if goes_back { [start] } else { [] })).map(place => place.at())
  waiting = with_redo_waiting(line)
  var left_alone = copy waiting
  run_ticks(edit left_alone, places.size)
  for tool in Tool.all {
    var world = copy waiting
    use_tool(edit world, tool, places, ticks: 1) catch Refusal(_) {}
    is_changed = saving.saved(world.sign) != saving.saved(left_alone.sign)
      or rounds_of(world) != rounds_of(left_alone)
    expect world.can_redo() != is_changed
    expect world.edits == waiting.edits + (if is_changed { 1 } else { 0 })
  }
}

test "a pull against the wall's top that moves no glass keeps Redo" {
  var world = bare_wall()
  draw_with(edit world, :neon, [vec2(20, -5), vec2(140, -5)])
  draw_with(edit world, :neon, [vec2(20, 70), vec2(140, 70)])
  world.apply(:undo)
  use_tool(edit world, :bend, [vec2(80, 3), vec2(80, 1)])
  expect redoes_second_tube(world)
}
