import shading { vec2 }
import ../helpers/signs { are_dark, straight_tube }
import ../helpers/worlds { bare_wall, run_ticks, use_tool }
import ../world { World }
import ./charge { whole }
import ./gas { Gas }
import ./meter
import ./sign { Sign }
import ./tube { Milliamps, ticks_per_second }

const ten_seconds = 10 * ticks_per_second

fn spelled(word: Str, kind: Gas, limit: Milliamps) -> World {
  var world = bare_wall(limit: limit)
  world.settings.kind = kind
  world.apply(:spell(word))
  world
}

// Whether all of the first tube is lit at once, at some time in the next few seconds.
fn lights_from_end_to_end(edit world: World, seconds: Size) -> Bool {
  for _ in 0..seconds * ticks_per_second {
    world.tick()
    if world.sign.tubes[0].sparks.all(state => state.is_lit()) { return true }
  }

  false
}

test "a word that's switched off for a moment is lit from end to end within ten seconds" {
  set_time_limit(2m)
  (word, kind, ticks_off) = each(("OPEN 24 HOURS", Gas.neon, 72), ("OPEN", Gas.helium, 90))
  var world = spelled(word, kind, 30)
  run_ticks(edit world, 7 * ticks_per_second)
  world.settings.limit = 0
  run_ticks(edit world, ticks_off)
  world.settings.limit = 30

  // The glow that it had before the switch doesn't count, so this lets that fade.
  run_ticks(edit world, 3 * ticks_per_second)
  expect lights_from_end_to_end(edit world, 7)
  reading = meter.read(world.sign)
  expect reading.entered == reading.left + reading.stored
}

test "a long word that's left alone at 25 milliamps is never dark for ten seconds" {
  set_time_limit(8m)
  var world = spelled("OPEN 24 HOURS", each(Gas.neon, :helium), 25), dark_ticks = 0
  for _ in 0..120 * ticks_per_second {
    world.tick()
    is_lit = world.sign.tubes[0].sparks.any(state => state.is_lit())
    dark_ticks = if is_lit { 0 } else { dark_ticks + 1 }
    expect dark_ticks < ten_seconds
  }
}

// The voltage of each + clip that's on the glass.
fn anode_voltages(sign: Sign) -> List<Voltage> {
  sign.tubes.filter_map(tube => tube.charges.stored[try tube.anode])
}

test "a word that's cut as it restarts goes dark, and its + cell falls to the usual voltage" {
  set_time_limit(2m)
  var world = spelled("OPEN 24 HOURS", :neon, 30)
  run_ticks(edit world, 7 * ticks_per_second)
  world.settings.limit = 0
  run_ticks(edit world, ticks_per_second * 6 / 10)
  world.settings.limit = 30
  run_ticks(edit world, ticks_per_second * 13 / 2)
  expect anode_voltages(world.sign)[0] > supply_voltage
  expect meter.read(world.sign) == meter.Reading { entered: 372, left: 174, stored: 198 }

  use_tool(edit world, :cut, [vec2(80, 20), vec2(80, 70)])
  expect world.sign.tubes.size == 3
  expect meter.read(world.sign)
    == meter.Reading { entered: 372, left: 174, stored: 190, cut_away: 8 }

  run_ticks(edit world, 5 * ticks_per_second)
  expect world.sign.tubes.all(tube => are_dark(tube.sparks))
  expect anode_voltages(world.sign) == [supply_voltage]
}

// The voltage climbs from the − clip by one of these at each link, as far as `top`. All of them are
// too little to light any gas.
type Rise = Int where 0 <= it <= 10
type Rises = List<Rise> where 1 <= it.size <= 4
type Power = Int where 2 <= it <= 20

// A dark tube with a cell at every second x. Its + clip is at the start, and its − clip at the end.
fn charged_tube(cell_count: Size, kind: Gas, rises: [Rise], top: Voltage) -> Tube {
  var stored: List<Voltage> = [0]
  for k in 1..cell_count {
    stored.push(min(stored[k - 1] + (10 - rises[k * rises.size / cell_count]) * 1000, top))
  }

  glass = straight_tube(vec2(0, 0), vec2(F32(cell_count - 1) * 2, 0), kind).glass
  Tube.remade(glass, stored.reversed(), [], 0, [cell_count - 1], :off)
}

fn ticks_until_charge_leaves(take tube: Tube, limit: Milliamps) -> Size? {
  for tick in 0..ten_seconds {
    tube.tick(limit)
    if tube.charges.left > 0 { return tick }
  }

  none
}

test "whatever charge a dark tube holds, its current gets through within ten seconds" (
  kind: Gas,
  rises: Rises,
  power: Power,
  is_long: Bool,
) {
  set_time_limit(4m)
  tube = charged_tube(if is_long { 160 } else { 70 }, kind, rises, supply_voltage)
  expect ticks_until_charge_leaves(tube, power * 5) is not none
}

test "the longest tube starts, even if nearly all of it holds the supply's whole voltage" {
  set_time_limit(4m)
  tube = charged_tube(500, :helium, [0], supply_voltage)
  expect ticks_until_charge_leaves(tube, each(10, 100)) is not none
}

test "the supply goes back to its usual voltage once a tube has started" {
  var tube = charged_tube(160, :neon, [0], supply_voltage), highest = 0
  for _ in 0..ten_seconds {
    tube.tick(30)
    highest = max(highest, tube.charges.stored[0])
  }

  expect highest > supply_voltage and tube.charges.stored[0] < supply_voltage
  expect tube.sparks.all(state => state.is_lit())
}

test "a stalled tube that's pumped out, or has no − clip, is left dark" (is_pumped: Bool) {
  var tube = charged_tube(70, :neon, [0], supply_voltage)
  if is_pumped {
    for cell in 0..70 { tube.pump(cell, whole * 4 / 5) }
  } else {
    tube.clip_cathodes([])
  }

  was = copy tube.charges
  for _ in 0..ticks_per_second { tube.tick(30) }
  expect tube.charges == was
}
