import ./gas { Mix }
import ./glass { Cell }

// A tube that splits into branches, which meet again. `middles` has a link halfway along each.
data Fork { tube: Tube, middles: List<Size> }

fn add_neon(edit glass: Glass) -> Size {
  glass.add_cell(Cell { at: Vec2.zero(), mix: Mix.pure(:neon) })
}

// Returns the last of the new cells.
fn add_run(edit glass: Glass, from: Size, length: Size) -> Size {
  var last = from
  for _ in 0..length {
    added = add_neon(edit glass)
    glass.join(last, added)
    last = added
  }

  last
}

fn Fork.new(lengths: [Size]) -> Fork {
  var glass = Glass(), middles = List<Size>()
  start = add_neon(edit glass)
  split = add_run(edit glass, start, 5)
  meeting = add_neon(edit glass)
  for length in lengths {
    middles.push(glass.links.size + length / 2)
    last = add_run(edit glass, split, length)
    glass.join(last, meeting)
  }

  end = add_run(edit glass, meeting, 5)
  Fork { tube: Tube.wired(glass, start, [end]), middles }
}

fn Fork.run(edit self, seconds: Size, limit: Milliamps = 30, touched: [Size] = []) {
  for _ in 0..seconds * ticks_per_second { @tube.tick(limit, touched) }
}

// The current in each branch, to the nearest five milliamps.
fn Fork.currents(self) -> List<Int> {
  @middles.map(k => (@tube.sparks[k].carried / spark.milliamp + 2) / 5 * 5)
}

test "a plain tube lights, and carries all that the supply allows" {
  var fork = Fork([40])
  fork.run(3)
  expect fork.tube.sparks.all(spark => spark.is_lit())
  expect fork.currents() == [30]
}

test "a very long tube lights, and then burns steadily" {
  var fork = Fork([480])
  fork.run(8)
  for _ in 0..20 {
    fork.run(1)
    expect 25 <= fork.currents()[0] <= 30
  }
}

test "the shorter branch steals the glow, and the other goes dark" {
  var fork = Fork([36, 30])
  fork.run(3)
  expect fork.currents() == [0, 30]
  expect not fork.tube.sparks[fork.middles[0]].is_lit()
}

test "a branch that has burned for long loses its glow to one that has rested" {
  var fork = Fork([40, 40]), seen = List<List<Int>>()
  for _ in 0..20 {
    fork.run(1)
    seen.push(fork.currents())
  }

  expect seen.has([30, 0]) and seen.has([0, 30])
}

test "a stronger supply keeps two branches lit" {
  var fork = Fork([30, 30])
  fork.run(10, limit: 70)
  expect fork.currents() == [35, 35]
}

test "a finger sends the glow down the longer branch" {
  var fork = Fork([30, 60])
  fork.run(3)
  expect fork.currents() == [30, 0]
  fork.run(4, touched: [14, 15, 16])
  expect fork.currents() == [0, 30]
}

// The charge gets past in bursts, so this measures it over a whole second. That takes all of the
// supply's voltage, which leaves the current just short of its limit.
test "with no other route, the charge builds up until it breaks past a finger" {
  var fork = Fork([30])
  fork.run(12, touched: [14, 15, 16])
  before = fork.tube.charges.left
  fork.run(1, touched: [14, 15, 16])
  expect (fork.tube.charges.left - before).ceil_div(spark.milliamp * ticks_per_second) == 29
}

test "with no supply, the tube goes dark" {
  var fork = Fork([30])
  fork.run(2)
  fork.run(3, limit: 0)
  expect not fork.tube.sparks.any(spark => spark.is_lit())
}

test "with no way out, the tube stores all that enters" {
  var fork = Fork([10])
  fork.tube.clip_cathodes([])
  fork.run(1)
  expect fork.tube.charges.stored.sum() == 30 * spark.milliamp * ticks_per_second
  expect fork.tube.charges.left == 0
}

test "a lit stretch that's walled off by dark gas evens out its charge, and loses none" {
  var fork = Fork([30])
  fork.run(3)
  before: List<Int> = fork.tube.charges.stored[11..30].map(stored => Int(stored))
  for _ in 0..10 { fork.tube.tick(0, [10, 30]) }
  after = fork.tube.charges.stored[11..30]
  expect fork.tube.sparks[fork.middles[0]].is_lit()
  expect after[0] < before[0] and after[18] > before[18]
  expect after.sum() == before.sum()
}

test "charge enters at the anode's cell and leaves at the cathode's, wherever they're clipped" {
  var fork = Fork([30])
  fork.tube.clip_anode(20)
  fork.tube.clip_cathodes([12])
  fork.tube.tick(30)
  expect fork.tube.charges.stored[20] == 96_000 and fork.tube.charges.stored.sum() == 96_000

  fork.run(3)
  expect fork.tube.charges.stored[12] == 0 and fork.tube.charges.left > 0

  // The link from cell 15 to cell 16 runs against the current.
  backward = fork.tube.glass.links.find(glass.Link { a: 15, b: 16 }) else panic("they're joined")
  expect fork.tube.sparks[backward].carried / spark.milliamp <= -29
}

// The voltage along the branch for each milliamp, after a second of burning steadily.
fn resistance_at(limit: Milliamps) -> Int {
  var fork = Fork([10])
  fork.run(1, limit: limit)
  fork.tube.charges.across(7, 16) / limit
}

test "a tube that carries more current needs less voltage for each milliamp" {
  for limit in 10..24 { expect resistance_at(limit + 1) < resistance_at(limit) }
}

test "charge leaves by every cathode, and all of it is on the books" {
  var fork = Fork([60])
  fork.tube.clip_anode(36)
  fork.tube.clip_cathodes([16, 56])
  fork.run(4, limit: 100)
  expect fork.tube.charges.stored[16] == 0 and fork.tube.charges.stored[56] == 0
  expect [26, 46].all(k => 45 <= fork.tube.sparks[k].carried.abs() / spark.milliamp <= 55)
  expect fork.tube.charges.entered == 400 * spark.milliamp * ticks_per_second
}

test "the beats go outward by links, from wherever the anode is, and a tie goes to the earlier cell" {
  // The longer branch has cells 7 to 26, the shorter has 27 to 30, and they meet at cell 6.
  var fork = Fork([20, 4])
  fork.tube.clip_cathodes([35, 12, 26, 28, 8])
  expect fork.tube.cathodes == [8, 28, 12, 26, 35]
  fork.tube.clip_anode(16)
  expect fork.tube.cathodes == [12, 8, 26, 28, 35]
}

test "each round has a beat for each cathode and then a rest, with or without a supply" {
  (flasher, seconds) = each((Flasher.quick, 1), (Flasher.slow, 4))
  limit: Milliamps = each(0, 30)
  var fork = Fork([4])
  fork.tube.clip_cathodes([15, 3])
  fork.tube.set_flasher(flasher)
  for beat in [Beat.cathode(3), :cathode(15), :rest, :cathode(3)] {
    entered = fork.tube.charges.entered
    for _ in 0..seconds * ticks_per_second {
      expect fork.tube.beat() == beat
      fork.tube.tick(limit)
    }

    given = if beat == :rest { 0 } else { limit * spark.milliamp * seconds * ticks_per_second }
    expect fork.tube.charges.entered - entered == given
  }
}

test "with a loose anode or no cathode, a flashing tube just rests" (has_anode: Bool) {
  var fork = Fork([4])
  fork.tube.clip_cathodes([3, 15])
  fork.run(1)
  was = copy fork.tube.charges
  fork.tube.set_flasher(:quick)
  if has_anode { fork.tube.clip_cathodes([]) } else { fork.tube.clip_anode(none) }
  for _ in 0..4 * ticks_per_second {
    expect fork.tube.beat() == :rest
    fork.tube.tick(30)
  }

  expect fork.tube.charges.entered == was.entered
  expect (fork.tube.charges.left == was.left) == has_anode
}

type Id = Size where it < 24
type Ids = List<Id> where it.size <= 8

test "the beats are in the order that a plain count of links gives, in glass with any loops" (
  shortcuts: List<(Id, Id)>,
  anode: Id,
  clipped: Ids,
) {
  var glass = Glass()
  first = add_neon(edit glass)
  _ = add_run(edit glass, first, 23)
  for (a, b) in shortcuts { glass.join(a, b) }
  cells = List<Size>.filled_by(24, id => id).filter(id => clipped.any(it => it == id))

  var distances = List.filled_by(24, id => if id == anode { 0 } else { 24 })
  for _ in 0..24 {
    for link in glass.links {
      distances[link.a] = min(distances[link.a], distances[link.b] + 1)
      distances[link.b] = min(distances[link.b], distances[link.a] + 1)
    }
  }

  expect Tube.wired(glass, anode, cells.reversed()).cathodes == cells.sorted_by(id => distances[id])
}
