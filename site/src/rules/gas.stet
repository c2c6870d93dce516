// The gases, and the mix of them that one cell holds.
import json { Json }
import ./charge { Share, Voltage, whole }

// `threshold` is the voltage that lights one link of the pure gas, at its working pressure.
pub table Gas | label: Str | threshold: Voltage {
  neon        | "Neon"     | 11_000
  sodium      | "Sodium"   | 12_000
  krypton     | "Krypton"  | 14_000
  mercury     | "Mercury"  | 10_000
  argon       | "Argon"    | 13_000
  helium      | "Helium"   | 15_000
}

pub const gas_count = 6

// What a cell holds at its working pressure.
pub const full = 1_000_000
pub type Amount = Int where 0 <= it <= full

// Gas that's thinner than this is hard to light, and conducts badly.
pub const thin = full / 4

// Anything thinner than this is a vacuum, which no supply can light.
pub const vacuum = full / 25

// Neighbors even out one part in this many of their difference at each tick.
const diffusion_ticks = 16

// Signs are saved with their amounts in the order of Gas's table, so that order has to stay.
pub type Mix { amounts: [Amount; gas_count] = [0; gas_count] }
pub Mix is Json

pub fn Mix.pure(gas: Gas) -> Mix {
  claim every other: Gas {
    result.amount(other) == (if other == gas { full } else { 0 })
  }

  var mix = Mix {}
  mix.amounts[Int(gas)] = full
  mix
}

pub fn Mix.amount(self, gas: Gas) -> Amount { @amounts[Int(gas)] }

pub fn Mix.pressure(self) -> Int { Gas.all.sum(gas => Int(@amount(gas))) }

// The voltage that has to be passed before this gas lights. It's the average of its gases', and
// climbs steeply once they're thin.
pub fn Mix.threshold(self) -> Int {
  claim result >= Gas.mercury.threshold
  claim if @pressure() < vacuum { result >= charge.starting_voltage }
  claim every gas: Gas {
    if self == Mix.pure(gas) { result == gas.threshold }
  }

  // A blend is no easier to light than the easiest gas in it, nor harder than the hardest until
  // it's thin.
  claim @pressure() < vacuum or any gas: Gas { @amount(gas) > 0 and gas.threshold <= result }
  claim @pressure() < thin or any gas: Gas { @amount(gas) > 0 and result <= gas.threshold }

  pressure = @pressure()
  if pressure < vacuum { return charge.starting_voltage }
  average = Gas.all.sum(gas => Int(@amount(gas)) * gas.threshold) / pressure
  if pressure >= thin { average } else { average * thin / pressure }
}

// Lets two neighbors' gases flow into each other.
pub fn mingle(edit a: Mix, edit b: Mix) {
  claim every gas: Gas {
    a.amount(gas) + b.amount(gas) == old a.amount(gas) + old b.amount(gas)
  }

  for k in 0..gas_count {
    moved = (a.amounts[k] - b.amounts[k]) / diffusion_ticks
    a.amounts[k] -= moved
    b.amounts[k] += moved
  }
}

// Takes out a share of every gas.
pub fn Mix.pump(edit self, share: Share) {
  claim every gas: Gas { @amount(gas) <= old @amount(gas) }

  for k in 0..gas_count { @amounts[k] = @amounts[k] * (whole - share) / whole }
}

// Flushes out a share of what's there, and lets in as much of one gas as that makes room for in a
// full cell.
pub fn Mix.flush(edit self, gas: Gas, share: Share) {
  claim every other: Gas { other == gas or @amount(other) <= old @amount(other) }
  claim @amount(gas) >= old @amount(gas)

  missing = full - @amount(gas)
  @pump(share)
  @amounts[Int(gas)] = full - missing * (whole - share) / whole
}
