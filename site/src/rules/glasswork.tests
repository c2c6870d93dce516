import shading { vec2 }

fn rounded(points: [Vec2]) -> List<(Int, Int)> {
  points.map(at => (at.x.round().to_int_clamped(), at.y.round().to_int_clamped()))
}

test "points are evenly spaced around a corner, however the line was sampled" {
  line = [vec2(0, 0), vec2(0.5, 0), vec2(0.5, 0), vec2(4, 0), vec2(4, 4)]
  expect rounded(even_points(line)) == [(0, 0), (2, 0), (4, 0), (4, 2), (4, 4)]
}

test "a line with no length still has two ends" {
  expect rounded(even_points([vec2(3, 3)])) == [(3, 3), (3, 3)]
}

test "a branch opens into the cells that it starts and stops at" {
  var glass = Glass()
  trunk = lay(edit glass, [vec2(0, 0), vec2(8, 0)], :neon)
  expect trunk == Ends { first: 0, last: 4 }

  _ = lay(edit glass, [vec2(2, 0), vec2(4, 2), vec2(6, 0)], :argon, from: 1, to: 3)
  expect neighbors(glass) == [[1], [0, 2, 5], [1, 3], [2, 4, 6], [3], [1, 6], [5, 3]]
  expect glass.cells[5].mix == Mix.pure(:argon)
}

test "a weld goes beside a fork, and nowhere that's out of reach" {
  var glass = Glass()
  _ = lay(edit glass, [vec2(0, 0), vec2(8, 0)], :neon)
  expect weld_cell(glass, vec2(4.2, -1), 3) == 2

  _ = lay(edit glass, [vec2(4, 0), vec2(4, 8)], :neon, from: 2)
  expect weld_cell(glass, vec2(4.2, -1), 3) == 3
  expect weld_cell(glass, vec2(4, -4), 3) is none
}

test "steps go by the shorter way, and never to glass that's sealed off" {
  var glass = Glass()
  _ = lay(edit glass, [vec2(0, 0), vec2(8, 0)], :neon)
  glass.join(0, 4)
  _ = lay(edit glass, [vec2(0, 1), vec2(2, 1)], :neon)
  expect steps_from(glass, 0) == [0, 1, 2, 2, 1, none, none]
}
