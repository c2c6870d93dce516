fn points_of(text: Str, room: F32 = 150) -> List<Vec2> {
  spell(text, vec2(80, 40), 20, room: room).flat_map(leg => leg.line)
}

test "every letter and digit has a pattern, of about the height that's asked for" {
  for letter in "abcdefghijklmnopqrstuvwxyz0123456789".chars {
    heights = points_of("{letter}").map(point => point.y)
    expect 29 < (heights.min() else 0) < 31 and 49 < (heights.max() else 0) < 52
  }
}

test "no two letters or digits have the same pattern" {
  shapes = "abcdefghijklmnopqrstuvwxyz0123456789".chars.list().map(letter => points_of("{letter}"))
  expect shapes.all(shape => shapes.count(other => other == shape) == 1)
}

test "an apostrophe is one short stroke at the top, however it's typed" {
  legs = spell("I'", vec2(0, 5), 10)
  expect legs.map(leg => leg.is_painted) == [false, true, false]
  expect legs[2].line.all(point => -0.1 < point.y < 3.1)
  expect points_of("I’") == points_of("I'") and points_of("‘I") == points_of("'I")
}

test "letters are joined by painted glass" {
  expect spell("IL", vec2(0, 0), 10).map(leg => leg.is_painted) == [false, true, false, false]
}

test "a long word shrinks to fit, and stays centered" {
  across = points_of("WONDERFUL", room: 60).map(point => point.x)
  expect 49 < (across.min() else 0) < 51 and 109 < (across.max() else 0) < 111
}

test first_unbendable {
  "Joe’s 24"     => none
  "Café!"        => "é"
  "’É"           => "É"
  "Cafe\u{301}!" => "e\u{301}"
  "I-I!"         => "-"
  "a\tb"         => "\t"
  "go 🇫🇷🇮🇹"      => "🇫🇷"
}

test "spaces count only between letters" {
  expect points_of("  ").is_empty()
  expect points_of(" I I ") == points_of("I I")
  expect points_of("I I") != points_of("II")
}
