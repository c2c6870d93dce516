test "charge hops toward the lower voltage, whichever cell is named first" {
  var charges = Charges(2)
  charges.feed(0, 1000)
  expect charges.hop(0, 1, whole / 4) == 250
  expect charges.hop(1, 0, whole / 4) == -125
  expect charges.stored == [625, 375]
  expect charges.across(1, 0) == 250
}

test "what entered is what left plus what's stored" {
  var charges = Charges(2)
  charges.feed(0, 1000)
  _ = charges.hop(0, 1, whole / 4)
  charges.drain(1)
  expect (charges.entered, charges.left, charges.stored) == (1000, 250, [750, 0])
}

test "the supply stops at its own voltage" {
  var charges = Charges(1)
  charges.feed(0, supply_voltage - 5)
  charges.feed(0, 1000)
  expect charges.entered == supply_voltage
}
