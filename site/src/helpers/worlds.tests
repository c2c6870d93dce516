// Helpers for tests that work on a world as a person would. Places are in the wall's units.
import shading { Vec2, vec2 }
import ../rules/gas { Gas }
import ../rules/sign { Sign }
import ../rules/tube { Milliamps }
import ../tools/bench { Tool }
import ../tools/refusal { Refusal }
import ../world { Input, Settings, World }

// It's in a window of 1280 × 720, and neon is chosen.
pub fn bare_wall(limit: Milliamps = 30) -> World {
  var world = World(sign: Sign {})
  world.settings = Settings { limit, kind: :neon }
  world.resize(1280.0 / 720)
  world
}

// "The line" is a neon tube from (20, 45) to (140, 45), with a cell at every second x. Its + clip
// is at the left end and a − clip at the right, and it has another at each x in `clips`. It has
// been left to itself for `ticks`.
pub fn wall_with_line(clips: [F32] = [], limit: Milliamps = 30, ticks: Size = 0) -> World {
  var world = bare_wall(limit: limit)
  use_tool(edit world, :draw, on_line([20, 140]))
  for at in on_line(clips) { use_tool(edit world, :clip, [at]) }
  run_ticks(edit world, ticks)
  world
}

// The line and 25 copies of it, which leave no room for another. The power is off.
pub fn wall_of_copies() -> World {
  var world = wall_with_line(limit: 0)
  for k in 0..25 {
    use_tool(edit world, :copy, [vec2(50, 45), vec2(50, 55 + F32(k))])
  }

  world
}

pub fn on_line(places: [F32]) -> List<Vec2> { places.map(x => vec2(x, 45)) }

pub fn run_ticks(edit world: World, ticks: Size) {
  for _ in 0..ticks { world.tick() }
}

// Where a place on the wall is in the window.
pub fn uv_of(world: World, at: Vec2) -> Vec2 { (at - world.camera.top_left) / world.camera.size }

// Presses at the first place and drags through the others, and waits for `ticks` at each.
pub fn hold_tool(edit world: World, tool: Tool, places: [Vec2], ticks: Size = 0) {
  world.settings.tool = tool
  for k, at in places {
    uv = uv_of(world, at)
    world.apply(if k == 0 { :press(uv) } else { :move(uv) })
    run_ticks(edit world, ticks)
  }
}

// Holds a tool as above, and then lets go of it.
pub fn use_tool(edit world: World, tool: Tool, places: [Vec2], ticks: Size = 0) {
  hold_tool(edit world, tool, places, ticks: ticks)
  world.apply(:release)
}

pub fn draw_with(edit world: World, kind: Gas, line: [Vec2]) {
  world.settings.kind = kind
  use_tool(edit world, :draw, line)
}

// What the world says to an input, if it refuses it.
pub fn refusal_of(edit world: World, input: Input) -> Refusal? {
  world.apply(input) catch refusal { return refusal }
  none
}
