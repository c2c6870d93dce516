import shading { vec2 }

fn row_of(kinds: [Gas]) -> Glass {
  var glass = Glass()
  for k, kind in kinds {
    added = glass.add_cell(Cell { at: vec2(F32(k), 0), mix: Mix.pure(kind) })
    if added > 0 { glass.join(added - 1, added) }
  }

  glass
}

test "gas spreads along the links, and not to a cell that's only nearby" {
  var glass = row_of([:neon, :neon, :argon])
  apart = glass.add_cell(Cell { at: vec2(1, 0), mix: Mix.pure(:helium) })
  for _ in 0..500 { glass.diffuse() }
  expect (glass.cells[0].mix.amount(:argon) - gas.full / 3).abs() < 50
  expect glass.cells[apart].mix == Mix.pure(:helium)
  expect glass.cells[1].mix.amount(:helium) == 0
}

test "two cells are joined only once, and no cell is joined to itself" {
  var glass = row_of([:neon, :neon])
  glass.join(0, 1)
  glass.join(1, 0)
  glass.join(1, 1)
  expect glass.links == [Link { a: 0, b: 1 }]
}

test "a link has the threshold of its harder cell" {
  glass = row_of([:neon, :helium, :mercury])
  expect glass.links.map(link => glass.threshold(link)) == [15_000, 15_000]
}
