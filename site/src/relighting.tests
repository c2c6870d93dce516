// Long tubes that have gone out, and have to light again.
import ./flashing { run_ticks }
import ./rules/gas { Gas }
import ./rules/meter
import ./rules/sign { Sign }
import ./rules/tube { Milliamps, ticks_per_second }
import ./world { World }

const ten_seconds = 10 * ticks_per_second

fn spelled(word: Str, kind: Gas, limit: Milliamps) -> World {
  var world = World(sign: Sign {})
  (world.settings.kind, world.settings.limit) = (kind, limit)
  world.apply(:spell(word))
  world
}

// Whether all of the first tube is lit at once, at some time in the next few seconds.
fn lights_from_end_to_end(edit world: World, seconds: Size) -> Bool {
  for _ in 0..seconds * ticks_per_second {
    world.tick()
    if world.sign.tubes[0].sparks.all(state => state.is_lit()) { return true }
  }

  false
}

test "a word that's switched off for a moment is lit from end to end within ten seconds" {
  set_time_limit(2m)
  (word, kind, ticks_off) = each(("OPEN 24 HOURS", Gas.neon, 72), ("OPEN", Gas.helium, 90))
  var world = spelled(word, kind, 30)
  run_ticks(edit world, 7 * ticks_per_second)
  world.settings.limit = 0
  run_ticks(edit world, ticks_off)
  world.settings.limit = 30

  // The glow that it had before the switch doesn't count, so this lets that fade.
  run_ticks(edit world, 3 * ticks_per_second)
  expect lights_from_end_to_end(edit world, 7)
  reading = meter.read(world.sign)
  expect reading.entered == reading.left + reading.stored
}

test "a long word that's left alone at 25 milliamps is never dark for ten seconds" {
  set_time_limit(8m)
  var world = spelled("OPEN 24 HOURS", each(Gas.neon, :helium), 25), dark_ticks = 0
  for _ in 0..120 * ticks_per_second {
    world.tick()
    is_lit = world.sign.tubes[0].sparks.any(state => state.is_lit())
    dark_ticks = if is_lit { 0 } else { dark_ticks + 1 }
    expect dark_ticks < ten_seconds
  }
}
