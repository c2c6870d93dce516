import ../helpers/signs { run }
import ../rules/glasswork
import ../rules/spark
import ../tools/limits

test "every tube is in one piece, has forks of three arms, and fits the limits" (design: Design) {
  tubes = design.sign().tubes
  expect tubes.sum(tube => tube.glass.cells.size) <= limits.most_cells_in_sign
  for tube in tubes {
    expect tube.glass.cells.size <= limits.most_cells_in_tube
    expect not glasswork.steps_from(tube.glass, 0).has(none)
    expect glasswork.neighbors(tube.glass).all(cells => cells.size <= 3)
  }
}

test "every tube lights from one electrode to the other" {
  for design in Design.all {
    var sign = design.sign()
    run(edit sign, 5)
    expect sign.tubes.all(tube => tube.charges.left > 0)
  }
}

// Every cell's charge and every link's spark, at every tick, go into this.
fn fingerprint(take sign: Sign, limit: Milliamps, ticks: Size) -> Int {
  var print = 0
  for _ in 0..ticks {
    sign.tick(limit)
    for tube in sign.tubes {
      figures = tube.charges.stored.map(stored => Int(stored))
        + tube.sparks.flat_map(state => [state.ionization, state.warmth, state.carried])
        + [tube.charges.entered, tube.charges.left]
      for figure in figures { print = (print * 31 + figure).floor_mod(1_000_000_007) }
    }
  }

  print
}

// These figures come from the program as it was before it had flashers, or a second − clip.
test "a tube with one − clip and no flasher burns exactly as it always has" {
  set_time_limit(2m)
  prints = [Design.diner, :tattoo, :storm, :hive].map(it => fingerprint(it.sign(), it.limit, 360))
  expect prints == [785431544, 155135904, 79659491, 770752421]
}

// Where the light ends in a tube that has no loops, apart from at its + clip.
fn glowing_ends(tube: Tube) -> List<Vec2> {
  var arms = List.filled(tube.glass.cells.size, 0)
  for k, link in tube.glass.links {
    if tube.sparks[k].carried.abs() < 8 * spark.milliamp { continue }
    arms[link.a] += 1
    arms[link.b] += 1
  }

  List<Size>
    .filled_by(arms.size, cell => cell)
    .filter(cell => arms[cell] == 1 and cell != tube.anode)
    .map(cell => tube.glass.cells[cell].at.map(it => it.round()))
}

test "the tiki bar's word spells itself out, and its palm's fronds light from left to right" {
  fronds = [vec2(13, 50), vec2(9, 28), vec2(23, 8), vec2(59, 9), vec2(70, 31), vec2(61, 56)]
  letters = [vec2(99, 37), vec2(115, 15), vec2(131, 37), vec2(140, 15)]
  var sign = Design.tiki.sign()
  for second in 0..15 {
    for _ in 0..tube.ticks_per_second { sign.tick(Design.tiki.limit) }
    expect glowing_ends(sign.tubes[0]) == fronds.chunk_up_to(second % 7, 1)
    expect glowing_ends(sign.tubes[1]) == letters.chunk_up_to(second % 5, 1)
  }
}
