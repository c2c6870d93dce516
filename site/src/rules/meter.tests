import shading { vec2 }
import ./sign { run, straight_tube }

test "two tubes at 30 milliamps take in 60 millicoulombs a second" {
  var sign = Sign { tubes: List.filled(2, straight_tube(vec2(0, 0), vec2(200, 0), :neon)) }
  sign.tubes[1].clip(:cathode, none)
  run(edit sign, 2)
  reading = read(sign)
  expect reading.entered == 120

  // One tube has had no way out, and the other has stored a little on the way.
  expect 40 < reading.left < 60 and 60 < reading.stored < 80
}

test "a bare wall reads zero" { expect read(Sign {}) == Reading {} }
