import ./helpers/signs { straight_tube }

fn twins() -> Sign {
  tube = straight_tube(vec2(20, 30), vec2(48, 30), :neon)
  Sign { tubes: [tube, tube] }
}

test "each tube has its own supply, as nearly above it as there's room for" {
  expect supplies(twins()) == [vec2(35, rail_y), vec2(25, rail_y)]
}

test "a lead ends at its electrode, or hangs under its supply" {
  var sign = twins()
  sign.tubes[0].clip_cathodes([])
  [anode, cathode, ..] = leads(sign, 0) else panic("every tube has two leads")
  expect not anode.is_loose() and anode.point(1) == vec2(20, 30)
  expect cathode.is_loose() and (cathode.point(1) - vec2(37.4, 1.8)).length() < 0.6
}

test "each − clip has a cable from its tube's supply, and none hangs loose beside them" {
  var sign = twins()
  sign.tubes[0].clip_cathodes([4, 9, 14])
  cables = leads(sign, 0).filter(it => it.electrode.tube == 0 and it.electrode.pole == :cathode)
  expect cables.map(lead => lead.to) == [vec2(28, 30), vec2(38, 30), vec2(48, 30)]
  expect cables.all(lead => lead.from == terminal(vec2(35, rail_y), :cathode))
}
