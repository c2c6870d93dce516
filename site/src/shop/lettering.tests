fn points_of(text: Str, room: F32 = 150) -> List<Vec2> {
  spell(text, vec2(80, 40), 20, room: room).flat_map(leg => leg.line)
}

test "every letter has a pattern, of about the height that's asked for" {
  for letter in "abcdefghijklmnopqrstuvwxyz".chars {
    heights = points_of("{letter}").map(point => point.y)
    expect 29 < (heights.min() else 0) < 31 and 49 < (heights.max() else 0) < 52
  }
}

test "letters are joined by painted glass" {
  expect spell("IL", vec2(0, 0), 10).map(leg => leg.is_painted) == [false, true, false, false]
}

test "a long word shrinks to fit, and stays centered" {
  across = points_of("WONDERFUL", room: 60).map(point => point.x)
  expect 49 < (across.min() else 0) < 51 and 109 < (across.max() else 0) < 111
}

test "other characters are spaces, which count only between letters" {
  expect points_of(" é?").is_empty()
  expect points_of(" I-I!") == points_of("I I")
  expect points_of("I I") != points_of("II")
}
