test "a pattern's legs follow on from one another" {
  legs = read("M 0,0 L 8,0 Q 16,0 16,8 M 0,8 C 0,16 8,16 8,8")
  expect legs.map(leg => leg.is_painted) == [false, false, true, false]
  expect legs.map(leg => leg.line[0]) == [vec2(0, 0), vec2(8, 0), vec2(16, 8), vec2(0, 8)]
  expect legs.map(leg => leg.line[8]) == [vec2(4, 0), vec2(14, 2), vec2(8, 8), vec2(4, 14)]
}

test "a move is one piece of glass with the rest, and only it is painted" {
  var glass = Glass()
  ends = lay(edit glass, read("M 0,0 L 4,0 M 8,0 L 10,0"), :neon)
  expect ends == Ends { first: 0, last: 5 }
  expect glass.links.size == 5
  expect glass.cells.map(cell => cell.is_painted) == [false, false, false, true, false, false]
}

test "a branch is welded where it ends on glass, and sealed where it doesn't" {
  var glass = Glass()
  _ = lay_branch(edit glass, read("M 0,0 L 20,0"), :neon)
  expect lay_branch(edit glass, read("M 4,0 Q 10,9 16,1"), :neon) == Ends { first: 2, last: 8 }

  spur = lay_branch(edit glass, read("M 10,0 L 10,-10"), :neon)
  expect spur == Ends { first: 5, last: glass.cells.size - 1 }
}
