import ../rules/glasswork
import ../rules/sign { run }
import ../tools/welding

test "every tube is in one piece, has forks of three arms, and fits the limits" (design: Design) {
  tubes = design.sign().tubes
  expect tubes.sum(tube => tube.glass.cells.size) <= welding.most_cells_in_sign
  for tube in tubes {
    expect tube.glass.cells.size <= welding.most_cells_in_tube
    expect not glasswork.steps_from(tube.glass, 0).has(none)
    expect glasswork.neighbors(tube.glass).all(cells => cells.size <= 3)
  }
}

test "every tube lights from one electrode to the other" {
  for design in Design.all {
    var sign = design.sign()
    run(edit sign, 5)
    expect sign.tubes.all(tube => tube.charges.left > 0)
  }
}

// Every cell's charge and every link's spark, at every tick, go into this.
fn fingerprint(take sign: Sign, limit: Milliamps, ticks: Size) -> Int {
  var print = 0
  for _ in 0..ticks {
    sign.tick(limit)
    for tube in sign.tubes {
      figures = tube.charges.stored.map(stored => Int(stored))
        + tube.sparks.flat_map(state => [state.ionization, state.warmth, state.carried])
        + [tube.charges.entered, tube.charges.left]
      for figure in figures { print = (print * 31 + figure).floor_mod(1_000_000_007) }
    }
  }

  print
}

// These figures come from the program as it was before it had flashers, or a second − clip.
test "a tube with one − clip and no flasher burns exactly as it always has" {
  set_time_limit(2m)
  prints = [Design.diner, :tattoo, :storm, :hive].map(it => fingerprint(it.sign(), it.limit, 360))
  expect prints == [785431544, 155135904, 79659491, 770752421]
}
