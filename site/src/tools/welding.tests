import shading { vec2 }
import ../helpers/signs {
  are_lit, clip_places, electrode_places, has_only, in_millicoulombs, place_of, run, straight_tube,
  two_tubes, wide_view,
}
import ../helpers/worlds { bare_wall, draw_with, use_tool, wall_with_line }
import ../rules/flasher { Flasher }
import ../rules/gas { Mix }
import ../rules/glass { Link }
import ../rules/meter
import ../rules/tube { ticks_per_second }

test "a line that only crosses tubes is a sealed tube of its own, with a clip at each end" {
  var sign = two_tubes()
  draw(edit sign, [vec2(40, 20), vec2(40, 60)], :helium, wide_view)
  expect sign.tubes[..2] == two_tubes().tubes
  expect electrode_places(sign.tubes[2]) == [vec2(40, 20), vec2(40, 60)]
  expect sign.tubes[2].glass.cells.all(cell => cell.mix == Mix.pure(:helium))
}

test "a line that starts and stops on a tube is a branch of it" {
  var sign = two_tubes()
  draw(edit sign, [vec2(30, 29), vec2(40, 15), vec2(50, 29)], :helium, wide_view)
  expect sign.tubes.size == 2
  branched = sign.tubes[1]
  expect glasswork.arm_count(branched.glass, 5) == 3
    and glasswork.arm_count(branched.glass, 15) == 3
  expect electrode_places(branched) == [vec2(20, 30), vec2(60, 30)]
}

test "lengthening a tube, in either direction, carries its electrode along" (is_outward: Bool) {
  var sign = two_tubes()
  line: List<Vec2> = [vec2(58.5, 30), vec2(80, 30)]
  draw(edit sign, if is_outward { line } else { line.reversed() }, :neon, wide_view)
  expect electrode_places(sign.tubes[1]) == [vec2(20, 30), vec2(80, 30)]
}

test "a bridge makes two tubes one, and only then do their gases mix" {
  var sign = two_tubes()
  draw(edit sign, [vec2(60, 30), vec2(60, 50)], :neon, wide_view)
  [joined] = sign.tubes else panic("there's one tube")
  expect electrode_places(joined) == [vec2(20, 30), vec2(20, 50)]

  run(edit sign, 5)
  expect sign.tubes[0].glass.cells[20].mix.amount(:argon) > 0
  expect sign.tubes[0].sparks.all(spark => spark.is_lit())
}

test "a ring has its electrodes on opposite sides" {
  var sign = Sign {}
  draw(
    edit sign,
    [vec2(0, 0), vec2(20, 0), vec2(20, 20), vec2(0, 20), vec2(0, 1)],
    :neon,
    wide_view,
  )
  ring = sign.tubes[0]
  expect ring.glass.links.size == ring.glass.cells.size
  expect (electrode_places(ring)[1] - vec2(20, 20)).length() < 2
}

test "a dot, an endless tube and a full wall are refused" {
  var sign = Sign {}
  expect draw(edit sign, [vec2(0, 0)], :neon, wide_view) fails Refusal.too_short
  expect draw(edit sign, [vec2(0, 0), vec2(1000, 0)], :neon, wide_view) fails Refusal.tube_too_long
  for k in 0..4 {
    draw(edit sign, [vec2(0, F32(k) * 10), vec2(798, F32(k) * 10)], :neon, wide_view)
  }

  expect draw(edit sign, [vec2(0, 50), vec2(10, 50)], :neon, wide_view) fails Refusal.wall_full
}

fn count_of(tube: Tube, kind: Gas) -> Size {
  tube.glass.cells.count(cell => cell.mix == Mix.pure(kind))
}

// Each line is 20 long. That's ten new cells if it has a free end, and nine between two welds.
test "welded glass has the gas that was chosen, and the old glass keeps its own" {
  lines: List<(List<Vec2>, List<Size>)> = [
    ([vec2(60, 50), vec2(80, 50)], [0, 21, 10]),
    ([vec2(40, 70), vec2(40, 50)], [0, 21, 10]),
    ([vec2(30, 50), vec2(40, 51), vec2(50, 50)], [0, 21, 9]),
    ([vec2(40, 30), vec2(40, 50)], [21, 21, 9]),
  ]

  for (line, counts) in lines {
    var sign = two_tubes()
    run(edit sign, 1)
    entered = meter.read(sign).entered
    draw(edit sign, line, :krypton, wide_view)
    made = sign.tubes[sign.tubes.size - 1]
    expect [Gas.neon, :argon, :krypton].map(kind => count_of(made, kind)) == counts
    expect made.glass.cells.size == counts.sum() and meter.read(sign).entered == entered
  }
}

test "a branch that's welded to a burning tube is dark and empty, and the rest burns on" {
  var world = wall_with_line(ticks: 10 * ticks_per_second)
  was = copy world.sign.tubes[0]
  expect are_lit(was.sparks) and in_millicoulombs(was.charges.stored.sum()) == "6.4"
  expect meter.read(world.sign) == meter.Reading { entered: 300, left: 293, stored: 7 }

  use_tool(edit world, :draw, [vec2(80, 45), vec2(80, 15)])
  expect meter.read(world.sign) == meter.Reading { entered: 300, left: 293, stored: 7 }
  [welded] = copy world.sign.tubes else panic("there's one tube")
  expect welded.charges.stored == was.charges.stored + List.filled(15, 0)
  expect welded.sparks == was.sparks + List.filled(15, Spark())

  for _ in 0..5 * ticks_per_second {
    world.tick()
    expect are_lit(world.sign.tubes[0].sparks[..60])
  }
}

test "a clip on a tube's side stays there when a branch is welded under it" {
  var sign = two_tubes()
  sign.tubes[1].clip_cathodes([10])
  draw(edit sign, [vec2(40, 50), vec2(40, 70)], :neon, wide_view)
  expect electrode_places(sign.tubes[1]) == [vec2(20, 50), vec2(40, 50)]
}

test "a loop that comes back to the cell that it left is welded beside it" {
  var sign = two_tubes()
  draw(edit sign, [vec2(40, 30), vec2(30, 10), vec2(50, 10), vec2(40.3, 30)], :neon, wide_view)
  expect [9, 10, 11].map(cell => glasswork.arm_count(sign.tubes[1].glass, cell)) == [2, 3, 3]
}

// These places are on the two tubes, barely in reach of one, or between them. They're so few that
// lines often share them.
data Place { x: Size where it < 4, y: Size where it < 4 }

const columns: [F32; 4] = [20, 38.5, 40, 60]
const heights: [F32; 4] = [30, 33.8, 40, 50]

fn Place.at(self) -> Vec2 { vec2(columns[@x], heights[@y]) }

data Stroke { from: Place, to: Place }
type Strokes = List<Stroke> where it.size <= 6

fn Stroke.line(self) -> List<Vec2> { [@from.at(), vec2(35, 12), vec2(45, 12), @to.at()] }

test "however lines are drawn, no fork has more than three arms" (strokes: Strokes) {
  var sign = two_tubes()
  for stroke in strokes { draw(edit sign, stroke.line(), :neon, wide_view) }
  for tube in sign.tubes {
    expect glasswork.neighbors(tube.glass).all(cells => cells.size <= 3)
  }
}

test "a weld within a tube keeps its − clips, moves out one at a lengthened end, and adds none" {
  lines: List<(List<Vec2>, F32)> = [
    ([vec2(60, 50), vec2(80, 50)], 80),
    ([vec2(40, 50), vec2(40, 70)], 60),
    ([vec2(60, 50), vec2(50, 70), vec2(40, 50)], 60),
  ]

  for (line, end) in lines {
    var sign = two_tubes()
    sign.tubes[1].clip_cathodes([5, 10, 20])
    draw(edit sign, line, :neon, wide_view)
    expect electrode_places(sign.tubes[1]) == [20, 30, 40, end].map(x => vec2(x, 50))
  }
}

fn bridged_flasher(upper: Flasher, lower: Flasher) -> Flasher {
  var sign = two_tubes()
  sign.tubes[0].set_flasher(upper)
  sign.tubes[1].set_flasher(lower)
  draw(edit sign, [vec2(40, 30), vec2(40, 50)], :neon, wide_view) catch Refusal(_) {
    panic("it fits")
  }

  sign.tubes[0].flasher
}

test bridged_flasher {
  :off, :off     => :off
  :off, :quick   => :quick
  :quick, :off   => :quick
  :quick, :quick => :quick
  :off, :slow    => :slow
  :quick, :slow  => :slow
  :slow, :quick  => :slow
}

// Near (80, 45) one tube ends, another starts, and a third crosses the first.
fn crowded_corner() -> Sign {
  Sign {
    tubes: [
      straight_tube(vec2(20, 45), vec2(80, 45), :neon),
      straight_tube(vec2(74.3, 20), vec2(74.3, 70), :argon),
      straight_tube(vec2(79.1, 47.2), vec2(79.1, 77.2), :helium),
    ],
  }
}

test "each end of a line joins the tube with the nearest cell, at its end if that's in reach" (
  across: i8,
  down: i8,
  is_outward: Bool,
) {
  at = vec2(77, 46) + vec2(F32(across), F32(down)) / 16
  var sign = crowded_corner()
  line: List<Vec2> = [at, vec2(120, 10)]
  draw(edit sign, if is_outward { line } else { line.reversed() }, :krypton, wide_view)
  made = sign.tubes[sign.tubes.size - 1].glass

  cells = crowded_corner().tubes.flat_map(tube => tube.glass.cells)
  nearest = cells.min_by(cell => (cell.at - at).length()) else panic("there's glass")
  if (nearest.at - at).length() > 4 {
    expect sign.tubes[..3] == crowded_corner().tubes
    return
  }

  own = cells.filter(cell => cell.mix == nearest.mix)
  end = [own[0], own[own.size - 1]].first_where(cell => (cell.at - at).length() <= 4)
  expect made.cells[..own.size] == own
  expect made.cells[made.links[own.size - 1].a] == (end else nearest)
}

fn last_place(tube: Tube) -> Vec2 { place_of(tube, tube.glass.cells.size - 1) }

// It goes back and forth between x = 10 and x = 150, ten units at a time, in rows from y = 5 down.
fn rows_until(stop: Vec2) -> List<Vec2> {
  var line = List<Vec2>()
  for row in 0..7 {
    for step in 0..15 {
      at = vec2(F32(if row % 2 == 0 { 1 + step } else { 15 - step }) * 10, F32(row) * 10 + 5)
      line.push(at)
      if at == stop { return line }
    }
  }

  panic("no row goes there")
}

test "a stroke that's too long is refused whole, and a shorter one passes over a tube" {
  var world = bare_wall()
  draw_with(edit world, :argon, [vec2(80, 59), vec2(80, 71)])
  before = copy world.sign
  expect draw_with(edit world, :neon, rows_until(vec2(150, 65))) fails Refusal.tube_too_long
  expect world.sign == before and world.edits == 1

  draw_with(edit world, :neon, rows_until(vec2(100, 65)))
  [crossed, made] = world.sign.tubes else panic("there are two tubes")
  expect crossed == before.tubes[0] and crossed.glass.cells.size == 7
  expect last_place(made) == vec2(100, 65) and has_only(made, :neon)
}

// A zigzag of this many rows, each 140 long, and then a few slight moves of the hand.
type Rows = Size where 1 <= it <= 9
type Tremors = List<i8> where it.size <= 3

test "a line ends where it's let go, unless it's too long for a tube" (
  rows: Rows,
  tremors: Tremors,
) {
  var line = List.filled_by(rows + 1, k => vec2(10 + F32(k % 2) * 140, 5 + F32(k) * 8))
  for tremor in tremors { line.push(line[line.size - 1] + vec2(0, F32(tremor) / 128)) }

  var world = bare_wall()
  if rows > 7 {
    expect draw_with(edit world, :neon, line) fails Refusal.tube_too_long
    expect world.sign.tubes.is_empty()
  } else {
    draw_with(edit world, :neon, line)
    cells = world.sign.tubes[0].glass.cells
    expect (cells[cells.size - 1].at - line[line.size - 1]).length() < 0.001
  }
}

test "a line that starts on a tube joins that one, though another's side is nearer than its end" (
  is_outward: Bool,
) {
  var world = bare_wall()
  draw_with(edit world, :neon, [vec2(20, 45), vec2(80, 45)])
  draw_with(edit world, :argon, [vec2(74, 20), vec2(74, 70)])
  line: List<Vec2> = [vec2(76.5, 45), vec2(110, 20)]
  draw_with(edit world, :neon, if is_outward { line } else { line.reversed() })
  [crossing, joined] = world.sign.tubes else panic("there are two tubes")
  expect crossing.glass.cells.size == 26 and has_only(crossing, :argon)
  expect place_of(joined, 30) == vec2(80, 45) and last_place(joined) == vec2(110, 20)
  expect joined.glass.links.has(Link { a: 30, b: 31 }) and has_only(joined, :neon)
}

test "a line from the storm's cloud joins the cloud, and not the lightning's pipe behind it" {
  var world = bare_wall()
  world.apply(:hang(:storm))
  before = copy world.sign.tubes
  draw_with(edit world, :neon, [vec2(85.5, 28), vec2(130, 40)])
  expect world.sign.tubes[..3] == before[1..] and world.sign.tubes.size == 4
  cloud = before[0].glass.cells
  expect world.sign.tubes[3].glass.cells[..cloud.size] == cloud
}

test "a line from a copy joins the copy, though its tube's end is in the same place as its own" {
  var world = bare_wall()
  draw_with(edit world, :neon, [vec2(20, 45), vec2(60, 45)])
  use_tool(edit world, :copy, [vec2(30, 45), vec2(70, 45)])
  draw_with(edit world, :helium, [vec2(63.5, 45), vec2(63.5, 70)])
  [first, joined] = world.sign.tubes else panic("there are two tubes")
  expect first.glass.cells.size == 21 and has_only(first, :neon)
  expect place_of(first, 0) == vec2(20, 45) and clip_places(first) == [vec2(60, 45)]
  expect place_of(joined, 20) == vec2(100, 45) and not has_only(joined, :neon)
}
