import ../rules/glasswork
import ../rules/sign { run }
import ../tools/welding

test "every tube is in one piece, has forks of three arms, and fits the limits" (design: Design) {
  tubes = design.sign().tubes
  expect tubes.sum(tube => tube.glass.cells.size) <= welding.most_cells_in_sign
  for tube in tubes {
    expect tube.glass.cells.size <= welding.most_cells_in_tube
    expect not glasswork.steps_from(tube.glass, 0).has(none)
    expect glasswork.neighbors(tube.glass).all(cells => cells.size <= 3)
  }
}

test "every tube lights from one electrode to the other" {
  for design in Design.all {
    var sign = design.sign()
    run(edit sign, 5)
    expect sign.tubes.all(tube => tube.charges.left > 0)
  }
}
