// The street's mains drop out for a moment now and then. That's the flicker of an old sign, and it
// has a use: a maze can settle on one route for good, and a flicker makes its branches race again.
import shading { random }
import ./tube { Milliamps, ticks_per_second }

// There's one flicker in each period but the first, at some time in the period's first half.
const period = 12 * ticks_per_second
const flicker_ticks = ticks_per_second / 5

// The current that a supply with this limit can give at a tick.
pub fn available(limit: Milliamps, tick: Size) -> Milliamps {
  claim result <= limit

  start = (random(tick / period) * F32(period / 2)).to_int_clamped(0, period / 2)
  if tick >= period and start <= tick % period < start + flicker_ticks { 0 } else { limit }
}
