import shading { vec2 }
import ../helpers/signs { drag, two_tubes, wide_view }
import ./refusal { Refusal }

test "the hand is a finger on the glass for as long as it's pressed" {
  var sign = two_tubes(), bench = Bench()
  bench.move(edit sign, vec2(40, 30), wide_view)
  expect bench.finger() is none
  bench.press(edit sign, vec2(40, 31), :hand, :helium, wide_view)
  expect bench.finger() == vec2(40, 31)
  bench.release(edit sign, wide_view)
  expect bench.finger() is none
}

test "the hand slides an electrode along its tube" {
  var sign = two_tubes()
  drag(edit sign, :hand, [vec2(61, 51), vec2(40.4, 52)])
  expect sign.tubes[1].cathodes == [10]
  expect sign.tubes[1].anode == 0 and sign.tubes[0] == two_tubes().tubes[0]
}

test "an electrode that's dropped off its own tube hangs loose, and can be clipped on again" {
  var sign = two_tubes()
  drag(edit sign, :hand, [vec2(20, 30), vec2(30, 50)])
  expect sign.tubes[0].anode is none

  drag(edit sign, :hand, [wiring.leads(sign, 0)[0].to, vec2(30, 30)])
  expect sign.tubes[0].anode == 5
}

test "a scribble that goes on and on is refused whole" {
  var sign = Sign {}
  scribble = List.filled_by(each(200, 20_000), k => vec2(F32(k % 2) * 30, F32(k % 90)))
  expect drag(edit sign, :draw, scribble) fails Refusal.tube_too_long
  expect sign.tubes.is_empty()
}

test "no other tool is a finger, and nor is a hand that holds a clip" (tool: Tool) {
  var sign = two_tubes(), bench = Bench()
  bench.press(edit sign, vec2(20, 30), tool, :helium, wide_view)
  expect bench.finger() is none
}

test "a valve that's dragged to another tube works on that one alone" {
  var sign = two_tubes(), bench = Bench()
  bench.press(edit sign, vec2(40, 30), :fill, :helium, wide_view)
  bench.move(edit sign, vec2(40, 40), wide_view)
  bench.tick(edit sign)
  expect sign == two_tubes()

  bench.move(edit sign, vec2(40, 50), wide_view)
  bench.tick(edit sign)
  expect sign.tubes[0] == two_tubes().tubes[0]
  expect sign.tubes[1].glass.cells[10].mix.amount(:helium) > 0
}

test "an open valve stays put until the pointer is four units from it" {
  for (x, cell) in [(F32(43.9), 10), (44, 12)] {
    var sign = two_tubes(), bench = Bench()
    bench.press(edit sign, vec2(40, 30), :fill, :helium, wide_view)
    bench.move(edit sign, vec2(x, 30), wide_view)
    expect bench.grip is :piping(_, some(valve)) and valve.spot.cell == cell
  }
}
