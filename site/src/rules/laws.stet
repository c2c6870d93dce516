// What one tick may do to a tube. The tube, the sign and the world each claim these of their own
// tick, so nothing between a tube and the page can get around them.
import shading { Vec2 }
import ./charge { Voltage, supply_voltage }
import ./gas { Gas }
import ./glass { Link }
import ./glasswork
import ./joining
import ./sign { Sign }
import ./spark
import ./tube { Milliamps, Tube, ticks_per_second }

part proofs/laws

// Every tube of the sign obeys the laws, and none comes or goes.
pub spec fn all_obey(before: Sign, after: Sign, limit: Milliamps, finger: Vec2?) -> Bool {
  sign.keeps_past(before, after)
    and after.tubes.size == before.tubes.size
    and every k, tube in after.tubes {
      obeys(before.tubes[k], tube, limit) and burns(before.tubes[k], tube, finger)
    }
}

pub spec fn obeys(before: Tube, after: Tube, limit: Milliamps) -> Bool {
  keeps_shape(before, after)
    and keeps_gas(before, after)
    and keeps_limit(before, after, limit)
    and lights_only_past_threshold(before, after)
    and dark_gas_passes_nothing(before, after)
    and vacuum_passes_nothing(before, after)
    and every_cell_balances(before, after)
    and empties_outlets(before, after)
    and keeps_time(before, after)
}

// The same cells open into each other, and the electrodes and the flasher stay as they are.
pub spec fn keeps_shape(before: Tube, after: Tube) -> Bool {
  after.glass.cells.size == before.glass.cells.size
    and after.glass.links == before.glass.links
    and after.anode == before.anode
    and after.cathodes == before.cathodes
    and after.flasher == before.flasher
}

// No gas gets in or out, or turns into another.
pub spec fn keeps_gas(before: Tube, after: Tube) -> Bool {
  every kind: Gas { after.glass.total(kind) == before.glass.total(kind) }
}

// The supply keeps to its limit, and gives nothing in a flasher's rest. Charge passes only through
// an electrode that's clipped on.
pub spec fn keeps_limit(before: Tube, after: Tube, limit: Milliamps) -> Bool {
  entered = after.charges.entered - before.charges.entered
  left = after.charges.left - before.charges.left
  0 <= entered <= limit * spark.milliamp
    and 0 <= left
    and (before.anode is not none or entered == 0)
    and (not is_resting(before) or entered == 0)
    and (not before.cathodes.is_empty() or left == 0)
}

// A flasher's count goes on at every tick, whatever the supply gives, and starts over after a beat
// for each cathode and one more.
pub spec fn keeps_time(before: Tube, after: Tube) -> Bool {
  next = before.ticks_into_round + 1
  after.ticks_into_round == (if next < round_length(before) { next } else { 0 })
}

pub spec fn beat_length(tube: Tube) -> Int {
  match tube.flasher {
    :off => 0
    :quick => ticks_per_second
    :slow => 4 * ticks_per_second
  }
}

pub spec fn round_length(tube: Tube) -> Int { (tube.cathodes.size + 1) * beat_length(tube) }

// Whether it's the beat of the cathode that has this place in the order.
pub spec fn has_beat(tube: Tube, k: Int) -> Bool {
  tube.anode is not none
    and k * beat_length(tube) <= tube.ticks_into_round < (k + 1) * beat_length(tube)
}

pub spec fn is_resting(tube: Tube) -> Bool {
  tube.flasher != :off
    and (tube.anode is none or tube.ticks_into_round >= tube.cathodes.size * beat_length(tube))
}

// Whether charge may leave at a cell. In a cathode's beat it leaves by that one alone, and at any
// other time by them all.
pub spec fn is_outlet(tube: Tube, cell: Int) -> Bool {
  any k, clipped in tube.cathodes {
    clipped == cell and (tube.flasher == :off or is_resting(tube) or has_beat(tube, k))
  }
}

// Each outlet takes all the charge that has reached it.
pub spec fn empties_outlets(before: Tube, after: Tube) -> Bool {
  every cell, stored in after.charges.stored {
    if is_outlet(before, cell) { stored == 0 }
  }
}

// Whether the voltage across a link is past its gas's threshold.
pub spec fn is_past_threshold(tube: Tube, k: Int) -> Bool {
  require 0 <= k < tube.glass.links.size

  (link, cells) = (tube.glass.links[k], tube.glass.cells)
  across = (tube.charges.stored[link.a] - tube.charges.stored[link.b]).abs()
  across > cells[link.a].mix.threshold() and across > cells[link.b].mix.threshold()
}

// Dark gas lights only when the voltage across it passes its threshold.
pub spec fn lights_only_past_threshold(before: Tube, after: Tube) -> Bool {
  after.sparks.size == before.sparks.size and every k, state in after.sparks {
    if state.is_lit() { before.sparks[k].is_lit() or is_past_threshold(before, k) }
  }
}

// It then always does, unless a finger is on it. Under a finger it takes four times as much, even
// to stay lit. The link also ionizes and warms by the very current that it recorded at the last
// tick, which ties proofs/spark.stet to the sign.
pub spec fn link_burns(before: Tube, after: Tube, k: Int, is_touched: Bool) -> Bool {
  require 0 <= k < before.sparks.size == after.sparks.size

  (link, state) = (before.glass.links[k], after.sparks[k])
  (across, threshold) = (before.charges.across(link.a, link.b), before.glass.threshold(link))
  expected = before.sparks[k].excited(across, threshold, is_touched)
  (if is_past_threshold(before, k) and not is_touched { state.is_lit() })
    and (if is_touched { state.is_lit() == (across > 4 * threshold) })
    and state.ionization == expected.ionization
    and state.warmth == expected.warmth
}

// A finger is on a link if it's near either of its cells.
pub spec fn burns(before: Tube, after: Tube, finger: Vec2?) -> Bool {
  after.sparks.size == before.sparks.size and every k, link in before.glass.links {
    is_touched = finger is some(at)
      and (glasswork.is_near(before.glass.cells[link.a].at, at, sign.finger_reach)
        or glasswork.is_near(before.glass.cells[link.b].at, at, sign.finger_reach))
    link_burns(before, after, k, is_touched)
  }
}

pub spec fn is_cathode(tube: Tube, cell: Int) -> Bool {
  any clipped in tube.cathodes { clipped == cell }
}

// Whether a cell has no electrode, and no lit link.
pub spec fn is_cut_off(tube: Tube, cell: Int) -> Bool {
  tube.anode != cell and not is_cathode(tube, cell) and every k, link in tube.glass.links {
    not tube.sparks[k].is_lit() or (link.a != cell and link.b != cell)
  }
}

// No charge crosses dark gas, so a cell with that on every side keeps just what it had.
pub spec fn dark_gas_passes_nothing(before: Tube, after: Tube) -> Bool {
  (every state in after.sparks { state.is_lit() or state.carried == 0 })
    and every cell, stored in after.charges.stored {
      if is_cut_off(after, cell) { before.charges.stored.get(cell) == stored }
    }
}

// Nor does any cross into a vacuum or out of one, even if it was lit when it was pumped out.
pub spec fn vacuum_passes_nothing(before: Tube, after: Tube) -> Bool {
  after.sparks.size == before.sparks.size and every k, link in before.glass.links {
    cells = before.glass.cells
    if cells[link.a].mix.pressure() < gas.vacuum or cells[link.b].mix.pressure() < gas.vacuum {
      after.sparks[k].carried == 0
    }
  }
}

// A cell gains just what its links say that they've carried to it. Besides that, all that entered
// the tube went into the anode's cell, and all that left came out of its outlets.
pub spec fn every_cell_balances(before: Tube, after: Tube) -> Bool {
  cells = range_list(0, before.charges.stored.size)
  after.charges.stored.size == before.charges.stored.size
    and (every cell in 0..before.charges.stored.size {
      amount = let_out(before, after, cell)
      if is_outlet(before, cell) { amount >= 0 } else { amount == 0 }
    })
    and cells.sum(cell => let_out(before, after, cell)) == after.charges.left - before.charges.left
}

// What has left the tube at a cell, which is all that it had or was given and hasn't kept.
pub spec fn let_out(before: Tube, after: Tube, cell: Int) -> Int {
  (before.charges.stored.get(cell) else 0)
    + inflow(after.glass.links, after.sparks.map(state => state.carried), cell)
    + fed(before, after, cell)
    - (after.charges.stored.get(cell) else 0)
}

pub spec fn fed(before: Tube, after: Tube, cell: Int) -> Int {
  if before.anode == cell { after.charges.entered - before.charges.entered } else { 0 }
}

// What the links have brought to a cell, less what they've taken from it.
pub spec fn inflow(links: [Link], carried: [Int], cell: Int) -> Int {
  if links.is_empty() or carried.size < links.size { return 0 }
  last = links.size - 1
  inflow(links[..last], carried, cell) + brought(links[last], carried[last], cell)
}

pub spec fn brought(link: Link, amount: Int, cell: Int) -> Int {
  if link.b == cell { amount } else if link.a == cell { -amount } else { 0 }
}

// No gas that isn't thin has a higher threshold than helium.
const hardest_threshold = Gas.helium.threshold

// The tools make no tube of more cells than this, nor a fork of more than three arms.
const most_cells = 500

// Whether a tube ought to light. Its clips are on, none of its gas is thin, and it's neither
// shorted nor in a flasher's rest.
pub spec fn is_sound(tube: Tube) -> Bool {
  anode = tube.anode else return false
  not tube.cathodes.is_empty()
    and not is_outlet(tube, anode)
    and not is_resting(tube)
    and (every cell in tube.glass.cells { cell.mix.pressure() >= gas.thin })
    and tube.glass.cells.size <= most_cells
    and tube.glass.links.size <= most_cells * 3 / 2
}

pub spec fn is_dark(tube: Tube) -> Bool {
  every state in tube.sparks { not state.is_lit() }
}

// While a sound tube is dark, a supply of ten milliamps or more raises its anode by more than two
// thresholds at each tick, as far as any dark gas could hold. It may pause once, at its usual
// voltage.
pub spec fn never_stalls(before: Tube, after: Tube, limit: Milliamps) -> Bool {
  anode = before.anode else return true
  was = before.charges.stored[anode]
  if is_sound(before) and is_dark(after) and limit >= 10 and was <= most_cells * hardest_threshold {
    after.charges.stored.get(anode) is some(now)
      and (now > was + 2 * hardest_threshold or was < now == supply_voltage)
  }
}

pub spec fn none_stalls(before: Sign, after: Sign, limit: Milliamps) -> Bool {
  after.tubes.size == before.tubes.size
    and every k, tube in after.tubes { never_stalls(before.tubes[k], tube, limit) }
}

// It follows that a stretch of any size and shape, lit or not, can't gain or lose charge across the
// dark gas that walls it off. Only an electrode inside it can change what it stores.
pub proof fn walled_off_stretch_keeps_its_charge(
  before: Tube,
  after: Tube,
  limit: Milliamps,
  stretch: [Size],
) {
  require obeys(before, after, limit)
  require every cell in stretch {
    cell < after.glass.cells.size and stretch.count(other => other == cell) == 1
  }

  require every k, link in after.glass.links {
    stretch.has(link.a) == stretch.has(link.b) or not after.sparks[k].is_lit()
  }

  spec entered = after.charges.entered - before.charges.entered
  claim stored_in(after, stretch)
    == stored_in(before, stretch)
      + (if before.anode is some(cell) and stretch.has(cell) { entered } else { 0 })
      - stretch.sum(cell => if is_outlet(before, cell) { let_out(before, after, cell) } else { 0 })

  prove every cell: Size? {
    times_in(stretch, cell) == (if cell is some(index) and stretch.has(index) { 1 } else { 0 })
  }

  stretch_balances(before, after, stretch)
  nothing_flows_into(stretch, after.glass.links, after.sparks.map(state => state.carried))
}

pub spec fn stored_in(tube: Tube, stretch: [Size]) -> Int {
  stretch.sum(cell => tube.charges.stored.get(cell) else 0)
}

// It also follows that a whole round gives each cathode just one beat, in their order, and then
// rests for one and starts over. `round` has the tube before each of its ticks, and after the last.
pub proof fn round_gives_each_cathode_one_beat(round: [Tube]) {
  require round.size > 0 and round.size == round_length(round[0]) + 1
  require round[0].flasher != :off and round[0].anode is not none
  require round[0].ticks_into_round == 0
  require every tick in 1..round.size {
    keeps_shape(round[tick - 1], round[tick]) and keeps_time(round[tick - 1], round[tick])
  }

  spec (cathodes, beat) = (round[0].cathodes, beat_length(round[0]))
  claim every tick in 0..cathodes.size * beat {
    not is_resting(round[tick]) and every k, cell in cathodes {
      is_outlet(round[tick], cell) == (k * beat <= tick < (k + 1) * beat)
    }
  }

  claim every tick in cathodes.size * beat..round.size - 1 { is_resting(round[tick]) }
  claim round[round.size - 1].ticks_into_round == 0

  counts_ticks(round[..round.size - 1])
}

// Whether two tubes have the same clips and the same flasher, at the same point of its round.
pub spec fn are_in_step(one: Tube, other: Tube) -> Bool {
  one.anode == other.anode
    and one.cathodes == other.cathodes
    and one.flasher == other.flasher
    and one.ticks_into_round == other.ticks_into_round
}

// So a tube and its copy have the same beat after every tick, whatever else happens in them.
pub proof fn tubes_stay_in_step(
  before: Sign,
  after: Sign,
  limit: Milliamps,
  finger: Vec2?,
  one: Size,
  other: Size,
) {
  require all_obey(before, after, limit, finger)
  require one < before.tubes.size and other < before.tubes.size
  require are_in_step(before.tubes[one], before.tubes[other])
  claim are_in_step(after.tubes[one], after.tubes[other])
  claim after.tubes[one].beat() == after.tubes[other].beat()
}

// So whatever charge a sound tube holds, if it has power and no finger on it, it isn't dark for
// four ticks running. `run` has the tube before each of those, and after the last.
pub proof fn sound_tube_lights_again(run: [Tube], limits: [Milliamps]) {
  require run.size == 5 and limits.size == 4
  require every tick, limit in limits {
    (before, after) = (run[tick], run[tick + 1])
    is_sound(before)
      and limit >= 10
      and obeys(before, after, limit)
      and burns(before, after, none)
      and never_stalls(before, after, limit)
  }

  claim any tube in run[1..] { not is_dark(tube) }

  if every tube in run[1..] { is_dark(tube) } {
    // If it stayed dark, no link would ever have had much voltage across it.
    dark_tube_was_slack(run[1], run[2])
    dark_tube_was_slack(run[2], run[3])
    dark_tube_was_slack(run[3], run[4])

    // So the anode would be low enough for the supply to raise it, at both of the middle ticks.
    slack_tube_holds_little(run[0], run[1], limits[0])
    slack_tube_holds_little(run[1], run[2], limits[1])

    // Yet it would gain little at either, and the supply pauses only once.
    slack_anode_gains_little(run[1], run[2], limits[1])
    slack_anode_gains_little(run[2], run[3], limits[2])
  }
}
