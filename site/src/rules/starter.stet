// A long tube can stall. Its charge then stands in steps from the supply's whole voltage down to
// nothing, and no step is enough to light the gas. So the supply pushes higher, and goes on doing
// that until the glow reaches an outlet.
import ./charge { Voltage, starting_voltage, supply_voltage }
import ./gas
import ./tube { Tube }

// The voltage that a tube's supply pushes to in this tick.
//
// No flag says that a start is under way, since the + cell's own voltage does. The usual supply
// stops at exactly its voltage, and a hop lifts no cell past its neighbor, so only a start takes
// any cell higher. So at exactly that voltage the supply has done all that it can, and the question
// is whether the tube has stalled. Above it, the question is whether the start has finished.
pub fn voltage_for(tube: Tube) -> Voltage {
  voltage = tube.charges.stored[tube.anode else return supply_voltage]
  if voltage < supply_voltage or not can_start(tube) { return supply_voltage }
  has_stalled = voltage == supply_voltage and not tube.sparks.any(state => state.is_lit())
  is_starting = voltage > supply_voltage and not is_lit_at_outlet(tube)
  if has_stalled or is_starting { starting_voltage } else { supply_voltage }
}

// A tube that has no − clip on, or is pumped out anywhere, is meant to be dark.
fn can_start(tube: Tube) -> Bool {
  not tube.cathodes.is_empty() and tube.glass.cells.all(cell => cell.mix.pressure() >= gas.thin)
}

fn is_lit_at_outlet(tube: Tube) -> Bool {
  outlets = tube.outlets()
  for k, link in tube.glass.links {
    if tube.sparks[k].is_lit() and (outlets.has(link.a) or outlets.has(link.b)) { return true }
  }

  false
}
