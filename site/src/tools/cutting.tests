import shading { vec2 }
import ../rules/gas { Mix }
import ../rules/sign { run }
import ../rules/tube { ticks_per_second }
import ./bench { two_tubes }
import ./reach { Spot }
import ./valve { Valve }
import ./welding

test "a cut makes two tubes of one, and each keeps the electrode that was on it" {
  var sign = two_tubes()
  cut(edit sign, [vec2(40, 20), vec2(40, 40)])
  [left, right, uncut] = sign.tubes else panic("there are three tubes")
  expect (left.glass.cells.size, right.glass.cells.size) == (9, 9)
  expect left.electrode(:anode) == 0 and left.electrode(:cathode) is none
  expect right.electrode(:anode) is none and right.electrode(:cathode) == 8
  expect uncut == two_tubes().tubes[1]
}

test "the two sides of a cut no longer share their gas" {
  var sign = two_tubes()
  cut(edit sign, [vec2(40, 30)])
  var valve = Valve(sign, Spot { tube: 0, cell: 8 })
  for _ in 0..ticks_per_second { valve.tick(edit sign, :inward(:krypton)) }
  run(edit sign, 2)
  expect sign.tubes[0].glass.cells[0].mix.amount(:krypton) > gas.full / 2
  expect sign.tubes[1].glass.cells.all(cell => cell.mix == Mix.pure(:neon))
}

test "cutting one of two branches leaves one tube, which lights by the other" {
  var sign = Sign { tubes: [two_tubes().tubes[0]] }
  welding.draw(edit sign, [vec2(26, 30), vec2(40, 10), vec2(54, 30)], :neon)
  cut(edit sign, [vec2(40, 30)])
  run(edit sign, 4)
  expect sign.tubes.size == 1 and sign.tubes[0].charges.left > 0
}

test "a sweep along a tube takes it all away, crumbs included" {
  var sign = two_tubes()
  cut(edit sign, [vec2(26, 30), vec2(55, 30)])
  expect sign.tubes == [two_tubes().tubes[1]]
}
