import shading { vec2 }
import ../helpers/signs { run, straight_tube }
import ./gas { Mix }

fn cross() -> Sign {
  Sign {
    tubes: [
      straight_tube(vec2(0, 20), vec2(40, 20), :neon),
      straight_tube(vec2(20, 0), vec2(20, 40), :argon),
    ],
  }
}

test "tubes that cross both light, and keep their own gases" {
  var sign = cross()
  run(edit sign, 3)
  expect sign.tubes.all(tube => tube.sparks.all(spark => spark.is_lit()))
  expect sign.tubes[0].glass.cells.all(cell => cell.mix == Mix.pure(:neon))
  expect sign.tubes[1].glass.cells.all(cell => cell.mix == Mix.pure(:argon))
}

test "a finger reaches only the tube that's under it" {
  var touched = cross(), untouched = cross()
  run(edit touched, 1, finger: vec2(8, 21))
  run(edit untouched, 1)
  expect touched.tubes[0].charges != untouched.tubes[0].charges
  expect touched.tubes[1] == untouched.tubes[1]
}
