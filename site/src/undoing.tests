// Undo and redo: what makes a step, what a step brings back, and what becomes of a tool that's
// held.
import shading { Vec2, vec2 }
import ./helpers/signs { straight_tube }
import ./helpers/worlds {
  bare_wall, draw_with, hold_tool, refusal_of, run_ticks, use_tool, wall_of_copies, wall_with_line,
}
import ./rules/gas { Gas }
import ./rules/meter
import ./rules/sign { Sign }
import ./rules/tube { ticks_per_second }
import ./saving
import ./shop/gallery { Design }
import ./tools/bench { Tool }
import ./tools/refusal { Refusal }
import ./world { Input, Settings, World }

test "every tool's work can be undone in one step" (tool: Tool) {
  var world = World()
  use_tool(edit world, tool, [vec2(50, 55), vec2(40, 60), vec2(30, 65)], ticks: 1)
  expect world.can_undo()
  world.apply(:undo)
  expect world.sign == Design.diner.sign() and not world.can_undo()
}

test "the last 50 changes can be undone and redone, and no more" {
  var world = wall_with_line()
  for _ in 0..52 { use_tool(edit world, :flash, [vec2(80, 45)]) }
  expect world.sign.tubes[0].flasher == :quick

  for _ in 0..50 {
    expect world.can_undo()
    world.apply(:undo)
  }

  expect not world.can_undo() and world.sign.tubes.map(tube => tube.flasher) == [:slow]
  for _ in 0..50 {
    expect world.can_redo()
    world.apply(:redo)
  }

  expect not world.can_redo() and world.sign.tubes.map(tube => tube.flasher) == [:quick]
}

test "a sign that was taken down can be brought back, and taken down again" {
  var world = World()
  world.apply(:hang(:bare))
  world.apply(:undo)
  expect world.sign.tubes.size == 5
  world.apply(:redo)
  expect world.sign.tubes.is_empty()
}

test "a tube that's cut away stays on the meter, which goes with the sign through undo and redo" {
  var world = wall_with_line(ticks: 10 * ticks_per_second)
  burning = copy world.sign
  use_tool(edit world, :cut, [vec2(15, 45), vec2(80, 45), vec2(145, 45)])
  all_cut = meter.Reading { entered: 300, left: 294, stored: 0, cut_away: 6 }
  expect world.sign.tubes.is_empty() and meter.read(world.sign) == all_cut

  world.apply(:undo)
  expect world.sign == burning
  world.apply(:redo)
  expect meter.read(world.sign) == all_cut
  world.apply(:hang(:diner))
  expect meter.read(world.sign) == meter.Reading {}
  world.apply(:undo)
  expect meter.read(world.sign) == all_cut
}

test "undo brings back a tube at the point of its round where it was" {
  var world = wall_with_line(clips: [100, 60], ticks: 5 * ticks_per_second)
  use_tool(edit world, :flash, [vec2(80, 45)])
  run_ticks(edit world, 150)
  was = copy world.sign
  use_tool(edit world, :flash, [vec2(80, 45)])
  run_ticks(edit world, 30)
  world.apply(:undo)
  expect world.sign == was
}

test "a copy is one step of undo, and is saved with the sign" {
  var world = wall_with_line(limit: 0)
  use_tool(edit world, :copy, [vec2(50, 45), vec2(50, 65)])
  both = copy world.sign
  world.apply(:undo)
  expect world.sign == wall_with_line(limit: 0).sign
  world.apply(:redo)
  expect world.sign == both and both.tubes.size == 2
  expect saving.saved(world.sign).restored() == both
}

test "a touch, and a tool that meets no glass, leave nothing to undo" {
  var world = World()
  use_tool(edit world, :hand, [vec2(30, 55)], ticks: 1)
  for tool in [Tool.bend, :cut, :fill, :pump, :clip, :flash, :copy] {
    use_tool(edit world, tool, [vec2(0, 9), vec2(0, 30)], ticks: 1)
  }

  expect use_tool(edit world, :draw, [vec2(0, 9)], ticks: 1) fails Refusal.too_short
  expect not world.can_undo()
}

test "a click on a clip leaves undone work to be redone" {
  var world = World()
  use_tool(edit world, :draw, [vec2(0, 10), vec2(0, 40)], ticks: 1)
  world.apply(:undo)
  use_tool(edit world, :hand, [vec2(50, 55)], ticks: 1)
  world.apply(:redo)
  expect world.sign.tubes.size == 6
}

test "a word that's refused changes neither the wall nor what Undo and Redo do" {
  var world = World(sign: Sign {})
  for word in ["a", "b"] { world.apply(:spell(word)) }
  world.apply(:undo)
  var untroubled = copy world
  expect world.apply(:spell(each("Café!", "'", "Open 24 hours a day"))) fails Refusal(_)
  expect world.sign == untroubled.sign and world.edits == untroubled.edits

  input = each(Input.undo, :redo)
  world.apply(input)
  untroubled.apply(input)
  expect world.sign == untroubled.sign
}

// A press on one of the diner's tubes, which then slides no way, a little way or out of reach.
data Nudge { tool: Tool, tube: Size where it < 5, is_on_clip: Bool, slide: Size where it < 3 }

// With the power off, and one gas to a tube, nothing changes the sign but the tool.
test "a press makes a step of undo just if it changes the sign" (nudge: Nudge, kind: Gas) {
  set_time_limit(2m)
  var world = World()
  world.settings = Settings { limit: 0, kind }
  from = world.sign.tubes[nudge.tube].glass.cells[if nudge.is_on_clip { 0 } else { 10 }].at
  to = from + vec2(0, F32(nudge.slide * nudge.slide) * 2)
  use_tool(edit world, nudge.tool, [from, to], ticks: 1) catch Refusal(_) {}
  expect world.can_undo() == (world.sign != Design.diner.sign())
}

type Line = steady | blending | flashing

// The line runs from (20, 45) to (140, 45) and is burning. A second tube has been drawn and undone.
fn with_redo_waiting(line: Line) -> World {
  var world = wall_with_line()
  if line == :flashing { use_tool(edit world, :flash, [vec2(80, 45)]) }
  if line == :blending {
    world.settings.kind = :argon
    hold_tool(edit world, :fill, [vec2(80, 45)])
  }

  run_ticks(edit world, 30)
  draw_with(edit world, :neon, [vec2(20, 70), vec2(140, 70)])
  world.apply(:undo)
  world
}

fn redoes_second_tube(take world: World) -> Bool {
  world.apply(:redo)
  world.sign.tubes.size == 2
}

test "a pull that goes back to where it began keeps Redo" (line: Line) {
  var world = with_redo_waiting(line)
  use_tool(edit world, :bend, [vec2(80, 45), vec2(80, 30), vec2(80, 45)], ticks: ticks_per_second)
  expect redoes_second_tube(world)
}

// The arrow keys add up their steps, so they come back to a hair from where they began.
test "a pull that goes back but for rounding keeps Redo" {
  var world = with_redo_waiting(:steady)
  use_tool(edit world, :bend, [vec2(80, 45), vec2(80, 30), vec2(80.0001, 45.0001)], ticks: 1)
  expect redoes_second_tube(world)
}

test "a pull against the wall's top that moves no glass keeps Redo" {
  var world = bare_wall()
  draw_with(edit world, :neon, [vec2(20, -5), vec2(140, -5)])
  draw_with(edit world, :neon, [vec2(20, 70), vec2(140, 70)])
  world.apply(:undo)
  use_tool(edit world, :bend, [vec2(80, 3), vec2(80, 1)])
  expect redoes_second_tube(world)
}

test "a clip that's slid away and back keeps Redo, unless that starts a new round" (line: Line) {
  var world = with_redo_waiting(line)
  use_tool(edit world, :hand, [vec2(140, 45), vec2(130, 45), vec2(140, 45)], ticks: 20)
  expect redoes_second_tube(world) == (line != :flashing)
  if line == :flashing {
    world.apply(:undo)
    expect world.sign == with_redo_waiting(line).sign
  }
}

test "a short line across a tube's end is refused, and leaves its round and Redo alone" {
  var world = with_redo_waiting(:flashing)
  before = copy world.sign
  expect draw_with(edit world, :neon, [vec2(136.5, 45), vec2(143.5, 45)]) fails Refusal.too_short
  expect world.sign == before and before.tubes[0].glass.cells.size == 61
  expect before.tubes[0].ticks_into_round == 30 and redoes_second_tube(world)
}

// These are on the line or above it, and several are near its end.
data Place { x: Size where it < 5, is_above: Bool }
type Places = List<Place> where it.size <= 2

const columns: [F32; 5] = [140, 136.5, 143.5, 130, 80]

fn Place.at(self) -> Vec2 {
  vec2(columns[@x], if @is_above { 30 } else { 45 })
}

fn rounds_of(world: World) -> List<Size> { world.sign.tubes.map(tube => tube.ticks_into_round) }

test "a press makes a step of undo just if the sign ends up other than time alone would leave it" (
  line: Line,
  start: Place,
  passed: Places,
  goes_back: Bool,
) {
  set_time_limit(2m)
  places = ([start] + passed + (if goes_back { [start] } else { [] })).map(place => place.at())
  waiting = with_redo_waiting(line)
  var left_alone = copy waiting
  run_ticks(edit left_alone, places.size)
  for tool in Tool.all {
    var world = copy waiting
    use_tool(edit world, tool, places, ticks: 1) catch Refusal(_) {}
    is_changed = saving.saved(world.sign) != saving.saved(left_alone.sign)
      or rounds_of(world) != rounds_of(left_alone)
    expect world.can_redo() != is_changed
    expect world.edits == waiting.edits + (if is_changed { 1 } else { 0 })
  }
}

test "undo works while the pencil is held still, and letting go then draws nothing" {
  var world = wall_with_line(ticks: 10 * ticks_per_second)
  burning = copy world.sign
  hold_tool(edit world, :draw, [vec2(80, 20)])
  world.apply(:undo)
  expect world.sign.tubes.is_empty() and world.can_redo()

  world.apply(:move(vec2(0.8, 0.2)))
  world.apply(:release)
  expect world.sign.tubes.is_empty()
  world.apply(:redo)
  expect world.sign == burning
}

test "a held line that can be made is made first, so undo takes back just that" {
  var world = wall_with_line(ticks: 10 * ticks_per_second)
  hold_tool(edit world, :draw, [vec2(20, 20), vec2(60, 20)])
  world.apply(:undo)
  expect world.sign.tubes.size == 1
  world.apply(:redo)
  expect world.sign.tubes.size == 2
}

// Three tubes that are nearly as long as can be, with a word to undo and another to redo.
fn crowded_world() -> World {
  tubes = List.filled_by(3, k => straight_tube(vec2(0, F32(k) * 10), vec2(990, F32(k) * 10), :neon))
  var world = World(sign: Sign { tubes })
  for word in ["i", "l"] { world.apply(:spell(word)) }
  world.apply(:undo)
  world
}

test "a held line that can't be made, for any reason, makes no difference to what's asked next" {
  lines: List<(List<Vec2>, Refusal)> = [
    ([vec2(0, 60)], :too_short),
    ([vec2(0, 20), vec2(0, 60)], :tube_too_long),
    ([vec2(0, 60), vec2(300, 60)], :wall_full),
  ]

  inputs: List<Input> = [
    :undo, :redo, :hang(:storm), :spell("it"), :spell("é"), :put_up(Design.hive.sign()),
  ]
  for (line, reason) in lines {
    for input in inputs {
      var holding = crowded_world(), empty_handed = crowded_world()
      hold_tool(edit holding, :draw, line)
      var released = copy holding
      expect refusal_of(edit released, :release) == reason

      for next in [input, :release, :undo, :redo] {
        expect refusal_of(edit holding, next) == refusal_of(edit empty_handed, next)
        expect holding.sign == empty_handed.sign and holding.edits == empty_handed.edits
      }
    }
  }
}

fn each_interruption() -> Input {
  each(Input.undo, :redo, :spell("i"), :spell("é"), :hang(:storm), :put_up(Sign {}))
}

fn expect_alike(take holding: World, take other: World, input: Input) {
  for next in [input, :move(vec2(0.5, 0.1)), :release, :undo, :undo, :redo, :redo, :redo] {
    expect refusal_of(edit holding, next) == refusal_of(edit other, next)
    expect holding.sign == other.sign and holding.edits == other.edits
  }
}

test "a held copy is made first, as a step of its own, when something else is asked for" {
  var holding = wall_with_line(limit: 0), released = wall_with_line(limit: 0)
  hold_tool(edit holding, :copy, [vec2(50, 45), vec2(50, 65)])
  use_tool(edit released, :copy, [vec2(50, 45), vec2(50, 65)])
  expect_alike(holding, released, each_interruption())
}

test "a held copy that can't be made is dropped without a word, and leaves redo alone" {
  (start, to) = each((wall_with_line(limit: 0), vec2(52, 45)), (wall_of_copies(), vec2(50, 20)))
  var empty_handed = start
  use_tool(edit empty_handed, :flash, [vec2(50, 45)])
  empty_handed.apply(:undo)
  var holding = empty_handed
  hold_tool(edit holding, :copy, [vec2(50, 45), to])
  expect_alike(holding, empty_handed, each_interruption())
}
