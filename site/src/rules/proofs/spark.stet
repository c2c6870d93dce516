// Gas that carries current conducts better for a while. These compare two links, at any currents.
part of spark

// A link that's no less ionized than another, and carries no less, stays no less ionized. That's
// again true at the next tick, and so for as long as it carries no less.
pub proof fn more_current_keeps_gas_ahead(
  busy: Spark,
  idle: Spark,
  across: Voltage,
  threshold: Size,
  is_touched: Bool,
) {
  require busy.ionization >= idle.ionization and busy.carried.abs() >= idle.carried.abs()
  claim busy.excited(across, threshold, is_touched).ionization
    >= idle.excited(across, threshold, is_touched).ionization

  more_current_ionizes_more(busy.carried, idle.carried)
}

pub proof fn ionized_gas_conducts_better(better: Spark, worse: Spark, pressure: Size) {
  require better.ionization >= worse.ionization and better.warmth <= worse.warmth
  claim better.share(pressure) >= worse.share(pressure)
}

// Of two links that were alike, the one that carried a milliamp more pulls ahead, up to the current
// that saturates the gas. The heat of that tick doesn't undo its lead.
pub proof fn a_milliamp_more_pulls_ahead(
  busy: Spark,
  idle: Spark,
  across: Voltage,
  threshold: Size,
  pressure: Size,
) {
  require busy.ionization == idle.ionization and busy.warmth == idle.warmth
  require idle.carried.abs() + milliamp <= min(busy.carried.abs(), saturating_current)
  require across <= threshold and pressure >= gas.thin

  spec ahead = busy.excited(across, threshold)
  spec behind = idle.excited(across, threshold)
  claim if ahead.is_lit() { ahead.ionization > behind.ionization }
  claim ahead.share(pressure) >= behind.share(pressure)

  more_current_ionizes_more(busy.carried, idle.carried)
  if behind.is_lit() { ionization_outweighs_warmth(ahead, behind, pressure) }
}

// What a link has carried, and what it's up against, at one tick.
pub data Conditions { carried: Int, across: Voltage, threshold: Int }

// Gas that has just struck is still lit three quarters of a second later, whatever its current and
// its voltage do meanwhile.
pub fn outlasts_its_current(struck: Spark, ticks: [Conditions]) -> Bool {
  require struck.ionization == most and ticks.size <= 90
  claim result

  var spark = copy struck
  for passed, tick in ticks {
    invariant spark.ionization
      >= max(most - 15_625 * passed, max(750_000 - 7_813 * passed, 500_000 - 3_907 * passed))

    spark.carry(tick.carried)
    spark.excite(tick.across, tick.threshold)
  }

  spark.is_lit()
}

proof fn more_current_ionizes_more(more: Int, less: Int) {
  require more.abs() >= less.abs()
  claim ionization_for(more) >= ionization_for(less)

  // A milliamp is 41 thousandths of the current that saturates the gas.
  claim if less.abs() + milliamp <= min(more.abs(), saturating_current) {
    ionization_for(more) >= ionization_for(less) + 41 * 41
  }

  spec high = min(more.abs(), saturating_current) * 1000 / saturating_current
  spec low = min(less.abs(), saturating_current) * 1000 / saturating_current
  prove ionization_for(more) == high * high and ionization_for(less) == low * low
}

proof fn ionization_outweighs_warmth(ahead: Spark, behind: Spark, pressure: Size) {
  require ahead.ionization - behind.ionization >= 2 * (ahead.warmth - behind.warmth) >= 0
  require pressure >= gas.thin
  claim ahead.share(pressure) >= behind.share(pressure)

  better_ratio_passes_more(
    3 * ahead.ionization,
    most + 2 * ahead.warmth,
    3 * behind.ionization,
    most + 2 * behind.warmth,
  )
}

proof fn better_ratio_passes_more(better: Int, its_resistance: Int, worse: Int, resistance: Int) {
  require better >= 0 and worse >= 0 and its_resistance > 0 and resistance > 0
  require better * resistance >= worse * its_resistance
  claim whole * better / (better + its_resistance) >= whole * worse / (worse + resistance)

  spec passed = whole * worse / (worse + resistance)
  prove passed * (worse + resistance) <= whole * worse
  prove passed * (better + its_resistance) * (worse + resistance)
    <= whole * worse * (better + its_resistance)
}
