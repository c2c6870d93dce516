import shading { vec2 }
import ../helpers/signs { run, straight_tube }

test "two tubes at 30 milliamps take in 60 millicoulombs a second" {
  var sign = Sign { tubes: List.filled(2, straight_tube(vec2(0, 0), vec2(200, 0), :neon)) }
  sign.tubes[1].clip_cathodes([])
  run(edit sign, 2)
  reading = read(sign)
  expect reading.entered == 120

  // One tube has had no way out, and the other has stored a little on the way.
  expect 40 < reading.left < 60 and 60 < reading.stored < 80
}

test "a bare wall reads zero" { expect read(Sign {}) == Reading {} }

test "what's cut away has a figure once it comes to a millicoulomb" {
  expect read(Sign { cut_away: millicoulomb - 1 }).cut_away == 0
  expect read(Sign { cut_away: millicoulomb }) == Reading { entered: 1, cut_away: 1 }
}

test "as a tube with no way out fills, only the figures for in and stored move" {
  var sign = Sign {
    tubes: [straight_tube(vec2(0, 0), vec2(200, 0), :neon)],
    passed: millicoulomb * 26 / 10,
    cut_away: millicoulomb * 17 / 10,
  }

  sign.tubes[0].clip_cathodes([])
  for tick in 1..=20 {
    sign.tick(30)
    stored = (3 * 4 + tick * 10) / 40
    expect read(sign) == Reading { entered: 4 + stored, left: 3, stored, cut_away: 1 }
  }
}
