import ./helpers/signs { run, straight_tube }

fn fly(edit moths: List<Moth>, sign: Sign, seconds: Size) {
  for tick in 0..seconds * 120 {
    for edit moth in moths { moth.tick(sign, none, tick, 1.0 / 120) }
  }
}

test "moths gather at the tube that glows, and leave when it goes out" {
  var sign = Sign {
    tubes: [
      straight_tube(vec2(20, 60), vec2(40, 60), :neon),
      straight_tube(vec2(120, 60), vec2(140, 60), :neon),
    ],
  }

  var moths = swarm()
  sign.tubes[0].clip_anode(none)
  run(edit sign, 1)
  fly(edit moths, sign, 20)
  expect moths.all(moth => (moth.at - vec2(130, 60)).length() < 25)

  fly(edit moths, Sign {}, 10)
  expect moths.all(moth => moth.at.y < 20)
}
