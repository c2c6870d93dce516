// Helpers for tests that make a sign, work on it at the bench and read it, with no world around it.
import shading { Camera2d, Vec2, vec2 }
import ../rules/gas { Gas, Mix }
import ../rules/glass { Glass }
import ../rules/glasswork
import ../rules/meter
import ../rules/sign { Sign }
import ../rules/spark { Spark }
import ../rules/tube { Milliamps, Tube, ticks_per_second }
import ../tools/bench { Bench, Tool }

pub fn straight_tube(from: Vec2, to: Vec2, kind: Gas) -> Tube {
  var glass = Glass()
  ends = glasswork.lay(edit glass, [from, to], kind)
  Tube.wired(glass, ends.first, [ends.last])
}

// Two level tubes, each of which has a cell at every second x from 20 to 60.
pub fn two_tubes() -> Sign {
  Sign {
    tubes: [
      straight_tube(vec2(20, 30), vec2(60, 30), :neon),
      straight_tube(vec2(20, 50), vec2(60, 50), :argon),
    ],
  }
}

// A window that has room for any of these tests' lines.
pub const wide_view = Camera2d { top_left: vec2(-100, -100), size: vec2(1200, 300) }

pub fn drag(edit sign: Sign, tool: Tool, line: [Vec2]) {
  var bench = Bench()
  bench.press(edit sign, line[0], tool, :helium, wide_view)
  for at in line[1..] { bench.move(edit sign, at, wide_view) }
  bench.release(edit sign, wide_view)
}

pub fn run(edit sign: Sign, seconds: Size, finger: Vec2? = none) {
  for _ in 0..seconds * ticks_per_second { sign.tick(30, finger) }
}

// The charge that has gone into a tube, and that has left by each of its − clips.
pub data Tally { entered: Int, left: List<Int> }

// Burns a sign, with no flicker in the mains, and tallies its first tube. What left by a clip is
// what the links brought to its cell, less what that has gained.
pub fn tally(edit sign: Sign, seconds: Size, limit: Milliamps = 30) -> Tally {
  was = copy sign.tubes[0]
  var left = was.cathodes.map(cell => Int(was.charges.stored[cell]))
  for _ in 0..seconds * ticks_per_second {
    sign.tick(limit)
    for k, link in was.glass.links {
      carried = sign.tubes[0].sparks[k].carried
      if was.cathodes.find(link.a) is some(clip) { left[clip] -= carried }
      if was.cathodes.find(link.b) is some(clip) { left[clip] += carried }
    }
  }

  charges = sign.tubes[0].charges
  for clip, cell in was.cathodes { left[clip] -= charges.stored[cell] }
  expect left.sum() == charges.left - was.charges.left
  Tally { entered: charges.entered - was.charges.entered, left }
}

// How many of its links are lit, if they're all at its start.
pub fn lit_links(tube: Tube) -> Size {
  count = tube.sparks.count(state => state.is_lit())
  expect tube.sparks[..count].all(state => state.is_lit())
  count
}

pub fn are_lit(sparks: [Spark]) -> Bool { sparks.all(state => state.is_lit()) }

pub fn are_dark(sparks: [Spark]) -> Bool { not sparks.any(state => state.is_lit()) }

pub fn in_millicoulombs(charge: Int) -> Text { (F64(charge) / meter.millicoulomb).to_fixed(1) }

pub fn has_only(tube: Tube, kind: Gas) -> Bool {
  tube.glass.cells.all(cell => cell.mix == Mix.pure(kind))
}

pub fn place_of(tube: Tube, cell: Size) -> Vec2 { tube.glass.cells[cell].at.map(it => it.round()) }

pub fn clip_places(tube: Tube) -> List<Vec2> { tube.cathodes.map(cell => place_of(tube, cell)) }

// The + clip comes first.
pub fn electrode_places(tube: Tube) -> List<Vec2> {
  ([tube.anode].filter_map(cell => cell) + tube.cathodes).map(cell => tube.glass.cells[cell].at)
}

pub fn ends_of(tube: Tube) -> List<Vec2> {
  [place_of(tube, 0), place_of(tube, tube.glass.cells.size - 1)]
}
