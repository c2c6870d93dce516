// Lemmas about what the links carry to a cell, and to a stretch of cells, and about a round.
part of laws

pub proof fn one_link_carries_more(links: [Link], before: [Int], after: [Int], k: Int, cell: Int) {
  require links.size <= before.size == after.size and 0 <= k < before.size
  require every other in 0..before.size { other == k or after[other] == before[other] }
  claim inflow(links, after, cell)
    == inflow(links, before, cell)
      + (if k < links.size { brought(links[k], after[k] - before[k], cell) } else { 0 })

  if links.size > 0 {
    one_link_carries_more(links[..links.size - 1], before, after, k, cell)
  }
}

spec fn times_in(stretch: [Size], wanted: Size?) -> Int { stretch.count(cell => wanted == cell) }

spec fn inflow_to(stretch: [Size], links: [Link], carried: [Int]) -> Int {
  stretch.sum(cell => inflow(links, carried, cell))
}

// A stretch's books are its cells' books, added up.
proof fn stretch_balances(before: Tube, after: Tube, stretch: [Size]) {
  require every_cell_balances(before, after)
  require every cell in stretch { cell < after.glass.cells.size }
  claim stored_in(after, stretch)
    == stored_in(before, stretch)
      + inflow_to(stretch, after.glass.links, after.sparks.map(state => state.carried))
      + times_in(stretch, before.anode) * (after.charges.entered - before.charges.entered)
      - stretch.sum(cell => if is_outlet(before, cell) { let_out(before, after, cell) } else { 0 })

  if stretch.size > 0 { stretch_balances(before, after, stretch[..stretch.size - 1]) }
}

// A link with both ends in a stretch takes from one cell what it brings to another.
proof fn nothing_flows_into(stretch: [Size], links: [Link], carried: [Int]) {
  require links.size <= carried.size
  require every k, link in links {
    times_in(stretch, link.a) == times_in(stretch, link.b) or carried[k] == 0
  }

  claim inflow_to(stretch, links, carried) == 0

  if links.size > 0 {
    nothing_flows_into(stretch, links[..links.size - 1], carried)
    last_link_flows(stretch, links, carried)
  }
}

proof fn last_link_flows(stretch: [Size], links: [Link], carried: [Int]) {
  require 0 < links.size <= carried.size

  spec last = links.size - 1
  claim inflow_to(stretch, links, carried)
    == inflow_to(stretch, links[..last], carried)
      + (times_in(stretch, links[last].b) - times_in(stretch, links[last].a)) * carried[last]

  if stretch.size > 0 { last_link_flows(stretch[..stretch.size - 1], links, carried) }
}

// Within a round, the count is just the number of ticks so far.
proof fn counts_ticks(round: [Tube]) {
  require 0 < round.size <= round_length(round[0]) and round[0].ticks_into_round == 0
  require every tick in 1..round.size {
    keeps_shape(round[tick - 1], round[tick]) and keeps_time(round[tick - 1], round[tick])
  }

  claim every tick, now in round { keeps_shape(round[0], now) and now.ticks_into_round == tick }

  if round.size > 1 { counts_ticks(round[..round.size - 1]) }
}
