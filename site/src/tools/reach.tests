import shading { vec2 }
import ../helpers/signs { ends_of, has_only, straight_tube }
import ../helpers/worlds { bare_wall, draw_with, hold_tool, run_ticks, use_tool }
import ../rules/tube { ticks_per_second }
import ../saving
import ../shop/gallery { Design }
import ../world { World }
import ./bench { Tool }

fn close_tubes() -> Sign {
  Sign {
    tubes: [
      straight_tube(vec2(20, 30), vec2(60, 30), :neon),
      straight_tube(vec2(20, 34), vec2(60, 34), :argon),
    ],
  }
}

test "of two tubes that are in reach, a tool takes the nearer" {
  expect nearest_spot(close_tubes(), vec2(40.3, 31.5)) == Spot { tube: 0, cell: 10 }
  expect nearest_spot(close_tubes(), vec2(41.3, 32.5)) == Spot { tube: 1, cell: 11 }
}

test "a tool reaches four units, and no farther" {
  expect nearest_spot(close_tubes(), vec2(40, 26)) == Spot { tube: 0, cell: 10 }
  expect nearest_spot(close_tubes(), vec2(40, 25.9)) is none
  expect nearest_spot(Sign {}, vec2(40, 30)) is none
}

test "the hand takes the nearer clip, if there's one in reach" {
  expect nearest_electrode(close_tubes(), vec2(20, 31.5))
    == Electrode { tube: 0, pole: :anode, cell: 0 }
  expect nearest_electrode(close_tubes(), vec2(60, 32.5))
    == Electrode { tube: 1, pole: :cathode, cell: 20 }
  expect nearest_electrode(close_tubes(), vec2(15.9, 30)) is none
}

test "at the very edge of reach, a clip can be taken though the cell under it can't" {
  at = vec2(16, 30.0014)
  expect nearest_electrode(close_tubes(), at) == Electrode { tube: 0, pole: :anode, cell: 0 }
  expect nearest_spot(close_tubes(), at) is none
}

test "the hand takes a clip that's in reach, even from another tube's glass" {
  var world = bare_wall()
  world.apply(:hang(:diner))
  use_tool(edit world, :hand, [vec2(34, 55), vec2(20, 55)])
  [cup, steam, ..] = world.sign.tubes else panic("the diner has five tubes")
  expect steam.anode is none and cup == Design.diner.sign().tubes[0]
}

const phone = vec2(390, 844)

fn on_phone(design: Design) -> World {
  var world = World(sign: design.sign())
  world.resize(phone.x / phone.y)
  world
}

fn pixel(world: World, x: F32, y: F32) -> Vec2 {
  world.camera.top_left + vec2(x / phone.x, y / phone.y) * world.camera.size
}

fn is_as_hung(world: World, design: Design) -> Bool {
  saving.saved(world.sign) == saving.saved(design.sign()) and not world.can_undo()
}

test "a tap on the bricks far above a sign does nothing to it, and nor does a drag from there" {
  var world = on_phone(:storm)
  bricks = pixel(world, 195, 40)
  for tool in Tool.all {
    hold_tool(edit world, tool, [bricks])
    if tool is :fill | :pump { run_ticks(edit world, ticks_per_second) }
    world.apply(:release) catch refusal { expect tool == :draw and refusal == :too_short }
  }

  for tool in [Tool.copy, :bend] { use_tool(edit world, tool, [bricks, pixel(world, 195, 400)]) }

  expect is_as_hung(world, :storm)
}

test "a cut that begins off the wall cuts what it passes through, and one that stays off doesn't" {
  var storm = on_phone(:storm), tiki = on_phone(:tiki)
  use_tool(edit storm, :cut, [pixel(storm, 195, 40), vec2(80, 5)])
  expect storm.sign.tubes.size == 5 and storm.sign.tubes[2..] == Design.storm.sign().tubes[1..]

  use_tool(edit tiki, :cut, [pixel(tiki, 10, 600), pixel(tiki, 380, 600)])
  expect is_as_hung(tiki, :tiki)
}

test "a line from above the wall starts at its top, and is welded only within the pointer's reach" {
  var world = bare_wall()
  draw_with(edit world, :argon, [vec2(20, 1), vec2(140, 1)])
  draw_with(edit world, :neon, [vec2(80, -8), vec2(80, 40)])
  [level, upright] = copy world.sign.tubes else panic("there are two tubes")
  expect has_only(level, :argon) and ends_of(upright) == [vec2(80, 0), vec2(80, 40)]

  world.apply(:undo)
  draw_with(edit world, :neon, [vec2(80, -2), vec2(80, 40)])
  expect world.sign.tubes.size == 1
}

test "a line that's let go far above its own start isn't welded into a ring" {
  (stop, ends) = each((F32(-8), 2), (F32(-2), 0))
  var world = bare_wall()
  draw_with(edit world, :neon, [vec2(80, 0), vec2(60, 30), vec2(100, 30), vec2(81, stop)])
  glass = world.sign.tubes[0].glass
  expect glasswork.neighbors(glass).count(around => around.size == 1) == ends
}

test "a line or a pull that goes past the wall or the window runs along its edge" {
  // The window's right side is at x = 188.4.
  var world = bare_wall()
  draw_with(edit world, :neon, [vec2(150, 60), vec2(150, 110), vec2(300, 110), vec2(300, 60)])
  cells = copy world.sign.tubes[0].glass.cells
  expect cells.all(cell => cell.at.x < 188.5 and cell.at.y < 90.001)
  expect cells.count(cell => cell.at.y > 89.999) > 12
  expect ends_of(world.sign.tubes[0]) == [vec2(150, 60), vec2(188, 60)]

  var near = bare_wall(), far = bare_wall()
  draw_with(edit near, :neon, [vec2(80, 10), vec2(80, 50)])
  draw_with(edit far, :neon, [vec2(80, 10), vec2(80, 50)])
  use_tool(edit near, :bend, [vec2(80, 50), vec2(190, -1)])
  use_tool(edit far, :bend, [vec2(80, 50), vec2(400, -100)])
  expect near.sign == far.sign and near.sign.tubes[0].glass.cells.all(cell => 0 <= cell.at.y < 1)
}

// A tube along each edge of what a phone shows of the wall, which is from x = -2 to x = 162.
fn framed_wall() -> World {
  edges = [
    (vec2(20, 0), vec2(140, 0)),
    (vec2(20, 90), vec2(140, 90)),
    (vec2(0, 20), vec2(0, 70)),
    (vec2(160, 20), vec2(160, 70)),
  ]

  var world = World(sign: Sign { tubes: edges.map(((from, to)) => straight_tube(from, to, :neon)) })
  world.resize(phone.x / phone.y)
  world
}

type Along = Size where it <= 10

// A place that's straight out from one of those tubes, and more than four units from it.
data Beyond { edge: Size where it < 4, along: Along, distance: u8 }

fn Beyond.at(self) -> Vec2 {
  (x, y, out) = (20 + F32(@along) * 12, 20 + F32(@along) * 5, 4.01 + F32(@distance) / 2)
  [vec2(x, -out), vec2(x, 90 + out), vec2(-out, y), vec2(160 + out, y)][@edge]
}

test "no tool works on glass that's out of the pointer's reach, beyond any edge" (
  from: Beyond,
  along: Along,
  distance: u8,
) {
  to = Beyond { edge: from.edge, along, distance }
  for tool in Tool.all {
    var world = framed_wall()
    world.settings.limit = 0
    hold_tool(edit world, tool, [from.at(), to.at()])
    world.tick()
    expect tool != :copy or world.bench.grip is :idle
    world.apply(:release) catch refusal { expect tool == :draw and refusal == :too_short }
    expect world.sign.tubes[..4] == framed_wall().sign.tubes
    expect tool == :draw or not world.can_undo()
  }
}
