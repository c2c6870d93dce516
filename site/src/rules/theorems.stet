// What follows from the laws of a tick, for a stretch of cells or over several ticks.
part of laws

// A stretch of any size and shape, lit or not, can't gain or lose charge across the
// dark gas that walls it off. Only an electrode inside it can change what it stores.
pub proof fn walled_off_stretch_keeps_its_charge(
  before: Tube,
  after: Tube,
  limit: Milliamps,
  stretch: [Size],
) {
  require obeys(before, after, limit)
  require every cell in stretch {
    cell < after.glass.cells.size and stretch.count(other => other == cell) == 1
  }

  require every k, link in after.glass.links {
    stretch.has(link.a) == stretch.has(link.b) or not after.sparks[k].is_lit()
  }

  spec entered = after.charges.entered - before.charges.entered
  claim stored_along(after, stretch)
    == stored_along(before, stretch)
      + (if before.anode is some(cell) and stretch.has(cell) { entered } else { 0 })
      - stretch.sum(cell => if is_outlet(before, cell) { let_out(before, after, cell) } else { 0 })

  prove every cell: Size? {
    times_in(stretch, cell) == (if cell is some(index) and stretch.has(index) { 1 } else { 0 })
  }

  stretch_balances(before, after, stretch)
  nothing_flows_into(stretch, after.glass.links, after.sparks.map(state => state.carried))
}

pub spec fn stored_along(tube: Tube, stretch: [Size]) -> Int {
  stretch.sum(cell => tube.charges.stored.get(cell) else 0)
}

// A whole round gives each cathode just one beat, in their order, and then
// rests for one and starts over. `round` has the tube before each of its ticks, and after the last.
pub proof fn round_gives_each_cathode_one_beat(round: [Tube]) {
  require round.size > 0 and round.size == round_length(round[0]) + 1
  require round[0].flasher != :off and round[0].anode is not none
  require round[0].ticks_into_round == 0
  require every tick in 1..round.size {
    keeps_shape(round[tick - 1], round[tick]) and keeps_time(round[tick - 1], round[tick])
  }

  spec (cathodes, beat) = (round[0].cathodes, beat_length(round[0]))
  claim every tick in 0..cathodes.size * beat {
    not is_resting(round[tick]) and every k, cell in cathodes {
      is_outlet(round[tick], cell) == (k * beat <= tick < (k + 1) * beat)
    }
  }

  claim every tick in cathodes.size * beat..round.size - 1 { is_resting(round[tick]) }
  claim round[round.size - 1].ticks_into_round == 0

  counts_ticks(round[..round.size - 1])
}

// A tube and its copy have the same beat after every tick, whatever else happens in them.
pub proof fn tubes_stay_in_step(
  before: Sign,
  after: Sign,
  limit: Milliamps,
  finger: Vec2?,
  one: Size,
  other: Size,
) {
  require all_obey(before, after, limit, finger)
  require one < before.tubes.size and other < before.tubes.size
  require are_in_step(before.tubes[one], before.tubes[other])
  claim are_in_step(after.tubes[one], after.tubes[other])
  claim after.tubes[one].beat() == after.tubes[other].beat()
}

// If a tube ought to light, and has power and no finger on it, it isn't dark for four ticks
// running, whatever charge it holds. `run` has the tube before each of those ticks, and after the
// last.
pub proof fn tube_lights_again(run: [Tube], limits: [Milliamps]) {
  require run.size == 5 and limits.size == 4
  require every tick, limit in limits {
    (before, after) = (run[tick], run[tick + 1])
    ought_to_light(before)
      and limit >= 10
      and obeys(before, after, limit)
      and burns(before, after, none)
  }

  claim any tube in run[1..] { not is_dark(tube) }

  if every tube in run[1..] { is_dark(tube) } {
    // If it stayed dark, no link would ever have had much voltage across it.
    dark_tube_was_slack(run[1], run[2])
    dark_tube_was_slack(run[2], run[3])

    // That goes for the start of the last tick too.
    dark_tube_was_slack(run[3], run[4])

    // So the anode would be low enough for the supply to raise it at the second tick.
    slack_tube_holds_little(run[0], run[1], limits[0])

    // And so it would at the third.
    slack_tube_holds_little(run[1], run[2], limits[1])

    // Yet it would gain little at either, and the supply pauses only once.
    slack_anode_gains_little(run[1], run[2], limits[1])
    slack_anode_gains_little(run[2], run[3], limits[2])
  }
}
