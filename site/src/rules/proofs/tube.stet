// What stays true while a tube conducts. `before` is the tube at the start of the tick's sweeps.
part of tube

spec fn spares_cut_off_cells(before: Tube, after: Tube) -> Bool {
  every cell, stored in before.charges.stored {
    if laws.is_cut_off(before, cell) { after.charges.stored.get(cell) == stored }
  }
}

// Each link is as lit and as warm as it was, and one that doesn't conduct has carried nothing.
spec fn keeps_glow(before: Tube, after: Tube, shares: [Share]) -> Bool {
  after.sparks.size == before.sparks.size == shares.size and every k, state in after.sparks {
    state.ionization == before.sparks[k].ionization
      and state.warmth == before.sparks[k].warmth
      and (shares[k] > 0 or state.carried == 0)
  }
}

// The supply has given no more than it has offered. In the dark, all of that stays at the anode.
spec fn is_fed(before: Tube, now: Tube, offered: Int, voltage: Voltage) -> Bool {
  0 <= now.charges.entered - before.charges.entered <= offered
    and if before.anode is some(cell)
        and laws.is_dark(before)
        and not laws.is_outlet(before, cell) {
          was = before.charges.stored[cell]
          now.charges.stored.get(cell) == min(was + offered, max(was, voltage))
        }
}

// Each cell's books balance by what its links have carried so far, unless it's an outlet.
spec fn is_carried(before: Tube, now: Tube, shares: [Share], carried: [Int]) -> Bool {
  carried.size == shares.size
    and now.charges.stored.size == before.charges.stored.size
    and (every k, share in shares { share > 0 or carried[k] == 0 })
    and every cell, stored in now.charges.stored {
      given = before.charges.stored[cell]
        + laws.inflow(before.glass.links, carried, cell)
        + laws.fed(before, now, cell)
      if laws.is_outlet(before, cell) { stored <= given } else { stored == given }
    }
}

// Charge has only gone from cell to cell, by links that conduct, and they've recorded all of it.
spec fn is_hopped(
  before: Charges,
  now: Charges,
  links: [Link],
  shares: [Share],
  had_carried: [Int],
  carried: [Int],
) -> Bool {
  (now.entered, now.left, now.stored.size) == (before.entered, before.left, before.stored.size)
    and carried.size == had_carried.size == shares.size
    and (every k, share in shares { share > 0 or carried[k] == had_carried[k] })
    and (identical(now, before) or any share in shares { share > 0 })
    and every cell, stored in now.stored {
      stored - before.stored[cell]
        == laws.inflow(links, carried, cell) - laws.inflow(links, had_carried, cell)
    }
}
