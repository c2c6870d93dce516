fn dark_ticks(from: Size, to: Size) -> Size {
  List.filled_by(to - from, k => available(30, from + k)).count(limit => limit != 30)
}

test "the mains are steady at first, and then flicker for a fifth of a second in every twelve" {
  expect dark_ticks(0, 1440) == 0
  for k in 1..20 { expect dark_ticks(k * 1440, (k + 1) * 1440) == 24 }
}
