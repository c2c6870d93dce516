import shading { vec2 }
import ../helpers/signs { drag, run, straight_tube, two_tubes }
import ../helpers/worlds { bare_wall, use_tool }
import ./cutting

test "a pull bends the glass near it, and the tube burns on" {
  var sign = two_tubes()
  run(edit sign, 1)
  before = copy sign
  drag(edit sign, :bend, [vec2(40, 31), vec2(40, 27)])
  cells = sign.tubes[0].glass.cells
  expect cells[10].at == vec2(40, 26) and 26 < cells[6].at.y < 30 and cells[0].at == vec2(20, 30)
  expect sign.tubes[0].charges == before.tubes[0].charges and sign.tubes[1] == before.tubes[1]
}

test "pulling again and again doesn't draw the glass out thin" {
  var sign = two_tubes()
  for _ in 0..30 {
    end = sign.tubes[0].glass.cells[20].at
    drag(edit sign, :bend, [end, end + vec2(6, 0)])
  }

  glass = sign.tubes[0].glass
  expect glass.cells[20].at.x > 100
  expect glass.links.all(link => (glass.cells[link.a].at - glass.cells[link.b].at).length() < 3.3)
}

test "glass can't be pulled down onto the pavement" {
  var sign = two_tubes()
  drag(edit sign, :bend, [vec2(40, 50), vec2(40, 200)])
  expect sign.tubes[1].glass.cells.all(cell => cell.at.y < stage.ground_y)
}

test "a pull flattens glass against the wall's top" {
  var world = bare_wall()
  use_tool(edit world, :draw, [vec2(80, 10), vec2(80, 50)])
  use_tool(edit world, :bend, [vec2(80, 50), vec2(80, 2)])
  cells = world.sign.tubes[0].glass.cells
  expect cells.size == 21 and cells.all(cell => 0 <= cell.at.y < 2.001)
}

fn level_tube() -> Sign {
  Sign { tubes: [straight_tube(vec2(50, 40), vec2(110, 40), :neon)] }
}

test "a tube that's been pulled from side to side can still be cut anywhere" {
  var sign = level_tube()
  for _ in 0..6 {
    drag(edit sign, :bend, [sign.tubes[0].glass.cells[0].at, vec2(-17, 40)])
    drag(edit sign, :bend, [sign.tubes[0].glass.cells[30].at, vec2(177, 40)])
  }

  cells = sign.tubes[0].glass.cells
  for k in 1..cells.size {
    var trial = copy sign
    x = (cells[k - 1].at.x + cells[k].at.x) / 2
    expect cutting.cut(edit trial, [vec2(x, 30), vec2(x, 50)])
  }
}

// A pull takes an end of the level tube, or its middle, to the wall's edge or its middle.
data Tug { hold: Size where it < 3, x: Size where it < 3, y: Size where it < 3 }
type Tugs = List<Tug> where it.size <= 4

test "however it's pulled, a snip across any link cuts it" (tugs: Tugs, has_branch: Bool) {
  var sign = level_tube()
  if has_branch {
    drag(edit sign, :draw, [vec2(60, 40), vec2(80, 20), vec2(100, 40)])
  }

  for tug in tugs + tugs + tugs {
    to = vec2(F32(tug.x) * 100 - 20, F32(tug.y) * 45)
    drag(edit sign, :bend, [sign.tubes[0].glass.cells[tug.hold * 15].at, to])
  }

  // A snip of this length is the hardest, since the cut looks for glass only at its two ends.
  glass = sign.tubes[0].glass
  for link in glass.links {
    (a, b) = (glass.cells[link.a].at, glass.cells[link.b].at)
    across = (b - a).perpendicular().normalize_or_zero() * 1.49
    var trial = copy sign
    expect cutting.cut(edit trial, [a.mix(b, 0.5) - across, a.mix(b, 0.5) + across])
  }
}
