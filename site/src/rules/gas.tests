test "a mix lights between its gases' thresholds" {
  var mix = Mix.pure(:neon)
  mix.flush(:helium, whole / 2)
  expect mix.pressure() == full
  expect mix.threshold() == 13_000
}

test "pumping changes nothing at first, then makes gas hard to light, and then impossible" {
  var mix = Mix.pure(:neon)
  mix.pump(whole / 2)
  expect mix.threshold() == 11_000
  mix.pump(whole * 3 / 4)
  expect mix.threshold() == 22_000
  mix.pump(whole * 3 / 4)
  expect mix.threshold() == charge.starting_voltage
}

test "neighbors even out their gases" {
  var left = Mix.pure(:neon), right = Mix.pure(:argon)
  mingle(edit left, edit right)
  expect (left.amount(:neon), left.amount(:argon)) == (937_500, 62_500)

  for _ in 0..200 { mingle(edit left, edit right) }
  expect (left.amount(:neon) - right.amount(:neon)).abs() < diffusion_ticks
}

test "flushing for long enough leaves the pure gas" (before: Gas, after: Gas) {
  var mix = Mix.pure(before)
  for _ in 0..200 { mix.flush(after, whole / 8) }
  expect mix == Mix.pure(after)
}
