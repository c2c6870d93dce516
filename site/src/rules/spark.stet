// The state of the gas in one link: whether it's lit, and how well it conducts.
import ./charge { Share, Voltage, whole }
import ./gas

part proofs/spark

// A fraction, in parts of `most`. It's finer than a Share, so that it can change slowly.
pub const most = 1_000_000
pub type Level = Int where 0 <= it <= most

// The charge that one milliamp carries in a tick.
pub const milliamp = 3200

// This current keeps the gas fully ionized. Branches that get less than it fight over what there
// is, and so a stronger supply can keep more of them lit.
const saturating_current = 24 * milliamp

// Gas goes dark once it has faded to this.
const least_ionized = most / 8

// How many ticks the gas takes to catch up with a change in the current.
const ionizing_ticks = 16
const fading_ticks = 64
const warming_ticks = 700

// A finger puts out the gas under it, and multiplies its threshold by this.
const finger_factor = 4

// The gas is dark while `ionization` is 0. `carried` is the charge that went from the link's first
// cell to its second in the last tick, and is negative if it went the other way.
pub type Spark {
  pub readonly ionization: Level = 0,
  pub readonly warmth: Level = 0,
  pub readonly carried: Int = 0,
}
  claim @ionization == 0 or @ionization >= least_ionized

pub fn Spark.new() -> Spark { Spark {} }

pub fn Spark.is_lit(self) -> Bool { @ionization > 0 }

// Moves on by a tick, with this voltage across the link.
pub fn Spark.excite(edit self, across: Voltage, threshold: Int, is_touched: Bool = false) {
  claim if not old @is_lit() and not is_touched { @is_lit() == (across > threshold) }
  claim if is_touched { @is_lit() == (across > threshold * finger_factor) }
  claim if across > threshold and not is_touched { @ionization == most }

  // Nine milliamps, either way, keep lit gas lit. With no current, it fades at every tick.
  claim if old @is_lit() and not is_touched and old @carried.abs() >= 9 * milliamp { @is_lit() }
  claim if old @is_lit() and old @carried == 0 and across <= threshold and threshold >= 0 {
    @ionization < old @ionization
  }

  sustained = ionization_for(@carried)
  @warmth += (sustained - @warmth) / warming_ticks
  if is_touched {
    @ionization = if across > threshold * finger_factor { most } else { 0 }
  } else if across > threshold {
    @ionization = most
  } else if @is_lit() {
    ticks = if sustained > @ionization { ionizing_ticks } else { fading_ticks }
    @ionization += (sustained - @ionization) / ticks
    if @ionization < least_ionized { @ionization = 0 }
  }
}

// What `excite` would make of it, for the claims that compare two sparks.
pub fn Spark.excited(self, across: Voltage, threshold: Int, is_touched: Bool = false) -> Spark {
  var next = self
  next.excite(across, threshold, is_touched)
  next
}

// The ionization that a steady current settles at. It grows with the current's square, so the
// branch that has a little more than its rival soon has it all.
fn ionization_for(carried: Int) -> Level {
  thousandths = carried.clamp(-saturating_current, saturating_current) * 1000 / saturating_current
  thousandths * thousandths
}

// The share of the voltage across the link that one hop passes. Warm gas conducts as little as a
// third as well, so a branch that has burned for long can lose its glow to one that has rested.
pub fn Spark.share(self, pressure: Size) -> Share {
  claim if not @is_lit() or pressure < gas.vacuum { result == 0 }
  claim if @is_lit() and pressure >= gas.thin { result >= whole / 10 }

  if pressure < gas.vacuum { return 0 }
  conductance = 3 * @ionization * (min(pressure, gas.thin) - gas.vacuum) / (gas.thin - gas.vacuum)
  resistance = most + 2 * @warmth

  // Links hop one after another, so a large share hands charge on down the tube within one round.
  // With this one, a steady current is about conductance / resistance times the voltage drop.
  whole * conductance / (conductance + resistance)
}

pub fn Spark.carry(edit self, amount: Int) { @carried = amount }
