// What one tick may do to a tube. The tube, the sign and the world each claim these of their own
// tick, so nothing between a tube and the page can get around them. theorems.stet has what follows.
import shading { Vec2 }
import ./charge { Voltage, supply_voltage }
import ./gas { Gas }
import ./glass { Link }
import ./glasswork
import ./joining
import ./sign { Sign }
import ./spark
import ./tube { Milliamps, Tube, ticks_per_second }

part theorems, proofs/laws

// Every tube of the sign obeys every law, and none comes or goes. `limit` is the current that the
// supplies can give in this tick.
pub spec fn all_obey(before: Sign, after: Sign, limit: Milliamps, finger: Vec2?) -> Bool {
  sign.keeps_past(before, after)
    and after.tubes.size == before.tubes.size
    and every k, tube in after.tubes {
      obeys(before.tubes[k], tube, limit) and burns(before.tubes[k], tube, finger)
    }
}

// Every law but `link_burns`, which needs to know where the finger is. The sign knows that as a
// place, and a tube as a list of cells, so each claims that one in its own terms.
pub spec fn obeys(before: Tube, after: Tube, limit: Milliamps) -> Bool {
  keeps_shape(before, after)
    and keeps_gas(before, after)
    and lights_only_past_threshold(before, after)
    and keeps_limit(before, after, limit)
    and empties_outlets(before, after)
    and dark_gas_passes_nothing(before, after)
    and vacuum_passes_nothing(before, after)
    and every_cell_balances(before, after)
    and keeps_time(before, after)
    and never_stalls(before, after, limit)
}

// ---- The glass and its gas ----

// The same cells open into each other, and the electrodes and the flasher stay as they are.
pub spec fn keeps_shape(before: Tube, after: Tube) -> Bool {
  after.glass.cells.size == before.glass.cells.size
    and after.glass.links == before.glass.links
    and after.anode == before.anode
    and after.cathodes == before.cathodes
    and after.flasher == before.flasher
}

// No gas gets in or out, or turns into another.
pub spec fn keeps_gas(before: Tube, after: Tube) -> Bool {
  every kind: Gas { after.glass.total(kind) == before.glass.total(kind) }
}

// ---- Lighting the gas ----

// Dark gas lights only when the voltage across it passes its threshold.
pub spec fn lights_only_past_threshold(before: Tube, after: Tube) -> Bool {
  after.sparks.size == before.sparks.size and every k, state in after.sparks {
    if state.is_lit() { before.sparks[k].is_lit() or is_past_threshold(before, k) }
  }
}

// Whether the voltage across a link is past its gas's threshold.
pub spec fn is_past_threshold(tube: Tube, k: Int) -> Bool {
  require 0 <= k < tube.glass.links.size

  (link, cells) = (tube.glass.links[k], tube.glass.cells)
  across = (tube.charges.stored[link.a] - tube.charges.stored[link.b]).abs()
  across > cells[link.a].mix.threshold() and across > cells[link.b].mix.threshold()
}

// Every link burns as below. A finger is on a link if it's near either of its cells.
pub spec fn burns(before: Tube, after: Tube, finger: Vec2?) -> Bool {
  after.sparks.size == before.sparks.size and every k, link in before.glass.links {
    is_touched = finger is some(at)
      and (glasswork.is_near(before.glass.cells[link.a].at, at, sign.finger_reach)
        or glasswork.is_near(before.glass.cells[link.b].at, at, sign.finger_reach))
    link_burns(before, after, k, is_touched)
  }
}

// Gas that's past its threshold always lights, unless a finger is on it. Under a finger it takes
// four times as much, even to stay lit. The link also ionizes and warms by the very current that it
// recorded at the last tick, which ties proofs/spark.stet to the sign.
pub spec fn link_burns(before: Tube, after: Tube, k: Int, is_touched: Bool) -> Bool {
  require 0 <= k < before.sparks.size == after.sparks.size

  (link, state) = (before.glass.links[k], after.sparks[k])
  (across, threshold) = (before.charges.across(link.a, link.b), before.glass.threshold(link))
  expected = before.sparks[k].excited(across, threshold, is_touched)
  (if is_past_threshold(before, k) and not is_touched { state.is_lit() })
    and (if is_touched { state.is_lit() == (across > 4 * threshold) })
    and state.ionization == expected.ionization
    and state.warmth == expected.warmth
}

// ---- Moving the charge ----

// The supply keeps to its limit, and gives nothing in a flasher's rest. Charge passes only through
// an electrode that's clipped on.
pub spec fn keeps_limit(before: Tube, after: Tube, limit: Milliamps) -> Bool {
  entered = after.charges.entered - before.charges.entered
  left = after.charges.left - before.charges.left
  0 <= entered <= limit * spark.milliamp
    and 0 <= left
    and (before.anode is not none or entered == 0)
    and (not is_resting(before) or entered == 0)
    and (not before.cathodes.is_empty() or left == 0)
}

// Each outlet takes all the charge that has reached it.
pub spec fn empties_outlets(before: Tube, after: Tube) -> Bool {
  every cell, stored in after.charges.stored {
    if is_outlet(before, cell) { stored == 0 }
  }
}

// No charge crosses dark gas, so a cell with that on every side keeps just what it had.
pub spec fn dark_gas_passes_nothing(before: Tube, after: Tube) -> Bool {
  (every state in after.sparks { state.is_lit() or state.carried == 0 })
    and every cell, stored in after.charges.stored {
      if is_cut_off(after, cell) { before.charges.stored.get(cell) == stored }
    }
}

// Whether a cell has no electrode, and no lit link.
pub spec fn is_cut_off(tube: Tube, cell: Int) -> Bool {
  tube.anode != cell and not is_cathode(tube, cell) and every k, link in tube.glass.links {
    not tube.sparks[k].is_lit() or (link.a != cell and link.b != cell)
  }
}

pub spec fn is_cathode(tube: Tube, cell: Int) -> Bool {
  any clipped in tube.cathodes { clipped == cell }
}

// No charge crosses into a vacuum or out of one, even if it was lit when it was pumped out.
pub spec fn vacuum_passes_nothing(before: Tube, after: Tube) -> Bool {
  after.sparks.size == before.sparks.size and every k, link in before.glass.links {
    cells = before.glass.cells
    if cells[link.a].mix.pressure() < gas.vacuum or cells[link.b].mix.pressure() < gas.vacuum {
      after.sparks[k].carried == 0
    }
  }
}

// A cell gains just what its links say that they've carried to it. Besides that, all that entered
// the tube went into the anode's cell, and all that left came out of its outlets.
pub spec fn every_cell_balances(before: Tube, after: Tube) -> Bool {
  cells = range_list(0, before.charges.stored.size)
  after.charges.stored.size == before.charges.stored.size
    and (every cell in 0..before.charges.stored.size {
      amount = let_out(before, after, cell)
      if is_outlet(before, cell) { amount >= 0 } else { amount == 0 }
    })
    and cells.sum(cell => let_out(before, after, cell)) == after.charges.left - before.charges.left
}

// What has left the tube at a cell, which is all that it had or was given and hasn't kept.
pub spec fn let_out(before: Tube, after: Tube, cell: Int) -> Int {
  (before.charges.stored.get(cell) else 0)
    + inflow(after.glass.links, after.sparks.map(state => state.carried), cell)
    + fed(before, after, cell)
    - (after.charges.stored.get(cell) else 0)
}

pub spec fn fed(before: Tube, after: Tube, cell: Int) -> Int {
  if before.anode == cell { after.charges.entered - before.charges.entered } else { 0 }
}

// What the links have brought to a cell, less what they've taken from it.
pub spec fn inflow(links: [Link], carried: [Int], cell: Int) -> Int {
  if links.is_empty() or carried.size < links.size { return 0 }
  last = links.size - 1
  inflow(links[..last], carried, cell) + brought(links[last], carried[last], cell)
}

pub spec fn brought(link: Link, amount: Int, cell: Int) -> Int {
  if link.b == cell { amount } else if link.a == cell { -amount } else { 0 }
}

// ---- A flasher's round ----

// A flasher's count goes on at every tick, whatever the supply gives, and starts over after a beat
// for each cathode and one more.
pub spec fn keeps_time(before: Tube, after: Tube) -> Bool {
  next = before.ticks_into_round + 1
  after.ticks_into_round == (if next < round_length(before) { next } else { 0 })
}

pub spec fn round_length(tube: Tube) -> Int { (tube.cathodes.size + 1) * beat_length(tube) }

// This repeats the flasher's table, so that a slip there would fail the proof.
pub spec fn beat_length(tube: Tube) -> Int {
  match tube.flasher {
    :off => 0
    :quick => ticks_per_second
    :slow => 4 * ticks_per_second
  }
}

// Whether it's the beat of the cathode that has this place in the order.
pub spec fn has_beat(tube: Tube, k: Int) -> Bool {
  tube.anode is not none
    and k * beat_length(tube) <= tube.ticks_into_round < (k + 1) * beat_length(tube)
}

pub spec fn is_resting(tube: Tube) -> Bool {
  tube.flasher != :off
    and (tube.anode is none or tube.ticks_into_round >= tube.cathodes.size * beat_length(tube))
}

// Whether charge may leave at a cell. In a cathode's beat it leaves by that one alone, and at any
// other time by them all.
pub spec fn is_outlet(tube: Tube, cell: Int) -> Bool {
  any k, clipped in tube.cathodes {
    clipped == cell and (tube.flasher == :off or is_resting(tube) or has_beat(tube, k))
  }
}

// Whether two tubes have the same clips and the same flasher, at the same point of its round.
pub spec fn are_in_step(one: Tube, other: Tube) -> Bool {
  one.anode == other.anode
    and one.cathodes == other.cathodes
    and one.flasher == other.flasher
    and one.ticks_into_round == other.ticks_into_round
}

// ---- Stalling ----

// No gas that isn't thin has a higher threshold than helium.
const hardest_threshold = Gas.helium.threshold

// The tools make no tube of more cells than this, nor a fork of more than three arms. This repeats
// `most_cells_in_tube` on purpose, so that an edit there can't change what's proved. If that limit
// is raised, raise this too, and prove it again.
const most_cells = 500

// While a tube that ought to light is dark, a supply of ten milliamps or more raises its anode by
// more than two thresholds at each tick, as far as any dark gas could hold. It may pause once, at
// its usual voltage.
pub spec fn never_stalls(before: Tube, after: Tube, limit: Milliamps) -> Bool {
  anode = before.anode else return true
  was = before.charges.stored[anode]
  if ought_to_light(before)
      and is_dark(after)
      and limit >= 10
      and was <= most_cells * hardest_threshold {
    after.charges.stored.get(anode) is some(now)
      and (now > was + 2 * hardest_threshold or was < now == supply_voltage)
  }
}

// Its clips are on, none of its gas is thin, it's neither shorted nor in a flasher's rest, and it's
// no larger than the tools could make it.
pub spec fn ought_to_light(tube: Tube) -> Bool {
  anode = tube.anode else return false
  not tube.cathodes.is_empty()
    and not is_outlet(tube, anode)
    and not is_resting(tube)
    and (every cell in tube.glass.cells { cell.mix.pressure() >= gas.thin })
    and tube.glass.cells.size <= most_cells
    and tube.glass.links.size <= most_cells * 3 / 2
}

pub spec fn is_dark(tube: Tube) -> Bool {
  every state in tube.sparks { not state.is_lit() }
}
