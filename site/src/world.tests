import shading { vec2 }
import ./helpers/worlds { run_ticks, use_tool, uv_of }
import ./rules/gas { Mix }
import ./rules/glasswork
import ./rules/meter
import ./rules/spark
import ./tools/refusal { Refusal }

fn glowing_links(world: World) -> List<Bool> {
  world.sign.tubes[0].sparks.map(state => state.carried.abs() > 15 * spark.milliamp)
}

test "left alone, the light in the honeycomb keeps finding new routes" {
  set_time_limit(2m)
  var world = World(), routes = Set<List<Bool>>()
  world.apply(:hang(:hive))
  world.settings.limit = Design.hive.limit
  for second in 0..90 {
    run_ticks(edit world, ticks_per_second)

    // Without the mains' flicker, it has settled by now.
    if second >= 45 and second % 12 == 11 { routes.add(glowing_links(world)) }
  }

  expect routes.size >= 3
}

test "glass at the edge of a wide window stays in view when the window narrows" {
  var world = World()
  world.resize(2.2)
  use_tool(edit world, :draw, [vec2(-40, 10), vec2(-40, 40)], ticks: 1)
  world.resize(0.5)
  expect -45 < world.camera.top_left.x < -40
  world.apply(:undo)
  expect world.camera == stage.camera(0.5)
}

// A place on a coarse grid over the window, so that presses often land on the same glass.
data Place { x: u8, y: u8 }

fn Place.uv(self) -> Vec2 { vec2(F32(@x % 16 + 2) / 20, F32(@y % 16) / 20) }

type Step = press(Tool, Gas, Place) | move(Place) | release | tick | undo | redo | spell

test "whatever is done, in any order, every tube stays in one piece" (steps: List<Step>) {
  set_time_limit(2m)
  var world = World()
  for step in steps {
    if step is :press(tool, kind, _) { world.settings = Settings { tool, kind } }
    input: Input = match step {
      :press(_, _, place) => :press(place.uv())
      :move(place) => :move(place.uv())
      :release => :release
      :tick => {
        world.tick()
        continue
      }
      :undo => :undo
      :redo => :redo
      :spell => :spell("it")
    }

    world.apply(input) catch Refusal(_) {}
  }

  // A − clip that's carried off the glass has a lead besides those of the clips that it has left.
  is_one_more = world.bench.grip is :carrying(held, _)
    and held.pole == :cathode
    and held.cell is none
    and not world.sign.tubes[held.tube].cathodes.is_empty()
  expect world.leads().size
    == world.sign.tubes.sum(tube => 1 + max(tube.cathodes.size, 1))
      + (if is_one_more { 1 } else { 0 })
  for tube in world.sign.tubes {
    expect not glasswork.steps_from(tube.glass, 0).has(none)
    expect tube.glass.cells.all(cell => cell.at.is_finite() and cell.at.y < stage.ground_y)
  }
}

test "a branch and a word are made of the gas that's chosen, on a sign that's burning" (kind: Gas) {
  var world = World()
  world.apply(:hang(:bare))
  world.settings.kind = :helium
  use_tool(edit world, :draw, [vec2(20, 30), vec2(60, 30)], ticks: 1)
  run_ticks(edit world, 60)

  world.settings.kind = kind
  use_tool(edit world, :draw, [vec2(40, 30), vec2(40, 10)], ticks: 1)
  world.apply(:spell("it"))
  [branched, word] = world.sign.tubes else panic("there are two tubes")
  expect branched.glass.cells.map(cell => cell.mix)
    == List.filled(21, Mix.pure(:helium)) + List.filled(10, Mix.pure(kind))
  expect word.glass.cells.all(cell => cell.mix == Mix.pure(kind))
}

// The laws only set a ceiling, which a supply that gave nothing would keep to as well.
test "the world's supplies give their whole limit, until the mains flicker" {
  for limit in [0, 10, 55, 100] {
    var world = World()
    world.apply(:hang(:bare))
    use_tool(edit world, :draw, [vec2(20, 30), vec2(60, 30)], ticks: 1)
    world.settings.limit = limit
    run_ticks(edit world, ticks_per_second)
    expect meter.read(world.sign).entered == limit
  }
}

fn is_all_in_view(world: World) -> Bool {
  world.sign.tubes.all(tube => tube.glass.cells.all(cell => {
    uv = uv_of(world, cell.at)
    0 <= uv.x <= 1 and 0 <= uv.y <= 1
  }))
}

test "glass that a pull pushes past the window's edge comes back into view" {
  var world = World()
  use_tool(edit world, :bend, [vec2(72, 75), vec2(177, 75)], ticks: 1)
  expect is_all_in_view(world)
}

// A drag from one of the sign's cells to a place on the window's edge, or to its middle.
data Drag { tool: Tool, tube: u8, cell: u8, x: Size where it < 3, y: Size where it < 3 }
type Drags = List<Drag> where it.size <= 4

fn use_drag(edit world: World, drag: Drag) {
  tubes = world.sign.tubes
  cells = (tubes.get(drag.tube % max(tubes.size, 1)) else return).glass.cells
  from = cells[drag.cell % cells.size].at
  to = world.camera.top_left + vec2(F32(drag.x), F32(drag.y)) / 2 * world.camera.size
  use_tool(edit world, drag.tool, [from, to], ticks: 1) catch Refusal(_) {}
}

test "after any tool is let go, the whole sign is in view" (drags: Drags, is_upright: Bool) {
  set_time_limit(2m)
  var world = World()
  world.resize(if is_upright { 0.5 } else { 1.8 })
  for drag in drags {
    use_drag(edit world, drag)
    expect is_all_in_view(world)
  }
}

test "a world opens with all of its sign in view, even one from a wider window" {
  var wide = World()
  wide.resize(2.2)
  use_tool(edit wide, :draw, [vec2(-40, 10), vec2(-40, 40)], ticks: 1)
  expect is_all_in_view(World(sign: wide.sign))
}
