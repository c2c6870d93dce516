import shading { vec2 }
import ../tools/bench { two_tubes }

// The bench, with the pencil still down at the end of this line.
fn drawing(edit sign: Sign, line: [Vec2]) -> Bench {
  var bench = Bench()
  bench.press(edit sign, line[0], :draw, :neon)
  for at in line[1..] { bench.move(edit sign, at) }
  bench
}

test "the pencil marks no weld where its line has stopped short of the glass" {
  var sign = two_tubes()
  bench = drawing(edit sign, [vec2(40, 10), vec2(40, 25.8), vec2(40, 26.1)])
  expect patches(bench, sign, :draw).is_empty()
}
