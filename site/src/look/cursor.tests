import shading { vec2 }
import ../helpers/signs { two_tubes, wide_view }
import ../helpers/worlds { hold_tool }

// The bench, with the pencil still down at the end of this line.
fn drawing(edit sign: Sign, line: [Vec2]) -> Bench {
  var bench = Bench()
  bench.press(edit sign, line[0], :draw, :neon, wide_view)
  for at in line[1..] { bench.move(edit sign, at, wide_view) }
  bench
}

test "the slightest move of the pencil into a tube's reach, or out of it, changes the mark" {
  var sign = two_tubes()
  inward = drawing(edit sign, [vec2(40, 10), vec2(40, 25.8), vec2(40, 26.1)])
  expect patches(inward, sign, :draw).map(patch => patch.at) == [vec2(40, 30)]
  outward = drawing(edit sign, [vec2(40, 10), vec2(40, 26.1), vec2(40, 25.8)])
  expect patches(outward, sign, :draw).is_empty()
}

// These are on a tube, or just in or out of its reach.
data Place { x: Size where it < 3, y: Size where it < 4 }

const columns: [F32; 3] = [20, 39.7, 40]
const rows: [F32; 4] = [25.8, 26.1, 30, 50]

fn Place.at(self) -> Vec2 { vec2(columns[@x], rows[@y]) }

fn arms_at(sign: Sign, at: Vec2) -> Size {
  sign.tubes.sum(tube => tube.glass.links.count(link => {
    tube.glass.cells[link.a].at == at or tube.glass.cells[link.b].at == at
  }))
}

test "the marks are on just those cells that a line is then welded to" (
  start: Place,
  passed: Place,
  stop: Place,
) {
  var sign = two_tubes()
  var bench = drawing(edit sign, [start.at(), vec2(33, 7), vec2(47, 7), passed.at(), stop.at()])
  marks = patches(bench, sign, :draw).map(patch => patch.at)
  bench.release(edit sign, wide_view)
  for cell in two_tubes().tubes.flat_map(tube => tube.glass.cells) {
    expect marks.has(cell.at) == (arms_at(sign, cell.at) > arms_at(two_tubes(), cell.at))
  }
}

test "a held copy is outlined just where it's then hung, even if an edge has stopped it" {
  var world = World(sign: two_tubes())
  hold_tool(edit world, :copy, [vec2(30, 52), each(vec2(45, 70), vec2(175, 0))])
  shown = outlined(world)
  world.apply(:release)
  expect shown.size == 21 and shown == pieces.of(world.sign.tubes[2]) and outlined(world).is_empty()
}
