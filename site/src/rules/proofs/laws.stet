// Lemmas about what the links carry to a cell, and to a stretch of cells, about a round, and about
// how much a dark tube can hold.
part of laws

pub proof fn one_link_carries_more(links: [Link], before: [Int], after: [Int], k: Int) {
  require links.size <= before.size == after.size and 0 <= k < before.size
  require every other in 0..before.size { other == k or after[other] == before[other] }
  claim every cell: Int {
    inflow(links, after, cell)
      == inflow(links, before, cell)
        + (if k < links.size { brought(links[k], after[k] - before[k], cell) } else { 0 })
  }

  if links.size > 0 {
    one_link_carries_more(links[..links.size - 1], before, after, k)
  }
}

spec fn times_in(stretch: [Size], wanted: Size?) -> Int { stretch.count(cell => wanted == cell) }

spec fn inflow_to(stretch: [Size], links: [Link], carried: [Int]) -> Int {
  stretch.sum(cell => inflow(links, carried, cell))
}

// A stretch's books are its cells' books, added up.
proof fn stretch_balances(before: Tube, after: Tube, stretch: [Size]) {
  require every_cell_balances(before, after)
  require every cell in stretch { cell < after.glass.cells.size }
  claim stored_along(after, stretch)
    == stored_along(before, stretch)
      + inflow_to(stretch, after.glass.links, after.sparks.map(state => state.carried))
      + times_in(stretch, before.anode) * (after.charges.entered - before.charges.entered)
      - stretch.sum(cell => if is_outlet(before, cell) { let_out(before, after, cell) } else { 0 })

  if stretch.size > 0 { stretch_balances(before, after, stretch[..stretch.size - 1]) }
}

// A link with both ends in a stretch takes from one cell what it brings to another.
proof fn nothing_flows_into(stretch: [Size], links: [Link], carried: [Int]) {
  require links.size <= carried.size
  require every k, link in links {
    times_in(stretch, link.a) == times_in(stretch, link.b) or carried[k] == 0
  }

  claim inflow_to(stretch, links, carried) == 0

  if links.size > 0 {
    nothing_flows_into(stretch, links[..links.size - 1], carried)
    last_link_flows(stretch, links, carried)
  }
}

proof fn last_link_flows(stretch: [Size], links: [Link], carried: [Int]) {
  require 0 < links.size <= carried.size

  spec last = links.size - 1
  claim inflow_to(stretch, links, carried)
    == inflow_to(stretch, links[..last], carried)
      + (times_in(stretch, links[last].b) - times_in(stretch, links[last].a)) * carried[last]

  if stretch.size > 0 { last_link_flows(stretch[..stretch.size - 1], links, carried) }
}

// Nothing flows into the whole tube by its links, so what its cells let out is what has left it.
pub proof fn cells_let_out_what_left(before: Tube, after: Tube) {
  require after.charges.stored.size == before.charges.stored.size
  require before.anode is not none or after.charges.entered == before.charges.entered

  spec count = before.charges.stored.size
  claim range_list(0, count).sum(cell => let_out(before, after, cell))
    == after.charges.left - before.charges.left

  first_cells_balance(before, after, count)
  nothing_flows_into(
    first_cells(count),
    after.glass.links,
    after.sparks.map(state => state.carried),
  )
}

spec fn first_cells(count: Size) -> [Size] {
  claim every cell: Size {
    times_in(result, cell) == (if cell < count { 1 } else { 0 })
  }

  if count == 0 { [] } else { first_cells(count - 1) + [count - 1] }
}

proof fn first_cells_balance(before: Tube, after: Tube, count: Size) {
  require count <= after.charges.stored.size == before.charges.stored.size

  spec is_fed = before.anode is some(cell) and cell < count
  claim range_list(0, count).sum(cell => let_out(before, after, cell))
    == before.charges.stored[..count].sum()
      + inflow_to(first_cells(count), after.glass.links, after.sparks.map(state => state.carried))
      + (if is_fed { after.charges.entered - before.charges.entered } else { 0 })
      - after.charges.stored[..count].sum()

  if count > 0 { first_cells_balance(before, after, count - 1) }
}

// Within a round, the count is just the number of ticks so far.
proof fn counts_ticks(round: [Tube]) {
  require 0 < round.size <= round_length(round[0]) and round[0].ticks_into_round == 0
  require every tick in 1..round.size {
    keeps_shape(round[tick - 1], round[tick]) and keeps_time(round[tick - 1], round[tick])
  }

  claim every tick, now in round { keeps_shape(round[0], now) and now.ticks_into_round == tick }

  if round.size > 1 { counts_ticks(round[..round.size - 1]) }
}

// Whether no link has enough voltage across it to light every gas.
spec fn is_slack(links: [Link], stored: [Voltage]) -> Bool {
  every link in links {
    link.a < stored.size
      and link.b < stored.size
      and (stored[link.a] - stored[link.b]).abs() <= hardest_threshold
  }
}

proof fn dark_tube_was_slack(before: Tube, after: Tube) {
  require ought_to_light(before) and burns(before, after, none) and is_dark(after)
  claim is_slack(before.glass.links, before.charges.stored)
}

// The last tick emptied an outlet, and no cell is far enough from there to hold more than this.
proof fn slack_tube_holds_little(before: Tube, after: Tube, limit: Milliamps) {
  require ought_to_light(before) and obeys(before, after, limit)
  require is_slack(after.glass.links, after.charges.stored)
  claim if after.anode is some(anode) {
    after.charges.stored[anode] <= most_cells * hardest_threshold
  }

  spec outlet = if before.beat() is :cathode(cell) { cell } else { before.cathodes[0] }
  if after.anode is some(anode) {
    prove joining.are_joined(after.glass.links, 0, outlet)
    prove joining.are_joined(after.glass.links, 0, anode)
    each_step_has_a_cell(after.glass.links, after.charges.stored, outlet, anode, most_cells)
  }
}

// On the way up from an empty cell, each step of one threshold passes at least one more cell.
proof fn each_step_has_a_cell(
  links: [Link],
  stored: [Voltage],
  low: Size,
  high: Size,
  steps: Size,
) {
  require low < stored.size and high < stored.size and stored[low] == 0
  require is_slack(links, stored) and joining.are_joined(links, low, high)

  spec level = steps * hardest_threshold
  claim stored[high] <= level or count_up_to(stored, level) > steps

  if steps == 0 {
    counts_more(stored, -1, 0, low)
  } else if stored[high] > level {
    each_step_has_a_cell(links, stored, low, high, steps - 1)
    spec below = level - hardest_threshold
    spec sides = stored.map(voltage => voltage <= below)
    prove sides.get(low) != sides.get(high)
    prove not joining.are_sealed(links, sides)
    prove every cell, voltage in stored {
      if below < voltage <= level { count_up_to(stored, level) > count_up_to(stored, below) }
    } by {
      counts_more(stored, below, level, cell)
    }
  }
}

spec fn count_up_to(stored: [Voltage], level: Int) -> Int { stored.count(it => it <= level) }

proof fn counts_more(stored: [Voltage], low: Int, high: Int, cell: Size) {
  require low <= high

  spec is_between = cell < stored.size and low < stored[cell] <= high
  claim count_up_to(stored, high) >= count_up_to(stored, low) + (if is_between { 1 } else { 0 })

  if stored.size > 0 { counts_more(stored[..stored.size - 1], low, high, cell) }
}

// In the dark no other cell gains any charge, so the anode can't get far ahead of its neighbor.
proof fn slack_anode_gains_little(before: Tube, after: Tube, limit: Milliamps) {
  require ought_to_light(before) and obeys(before, after, limit) and is_dark(after)
  require is_slack(before.glass.links, before.charges.stored)
  require is_slack(after.glass.links, after.charges.stored)
  claim if before.anode is some(anode) {
    after.charges.stored[anode] <= before.charges.stored[anode] + 2 * hardest_threshold
  }

  anode = before.anode else return
  spec links = before.glass.links
  spec outlet = if before.beat() is :cathode(cell) { cell } else { before.cathodes[0] }
  spec sides = range_list(0, before.glass.cells.size).map(cell => cell == anode)
  prove joining.are_joined(links, 0, outlet) and joining.are_joined(links, 0, anode)
  prove sides.get(anode) != sides.get(outlet)
  prove not joining.are_sealed(links, sides)
  prove every cell, stored in after.charges.stored {
    cell == anode or stored <= before.charges.stored[cell]
  } by {
    prove inflow(links, after.sparks.map(state => state.carried), cell) == 0
  }
}
