// Moving a tube's clips. It changes nothing in the glass, so the tube burns on.
import shading { Vec2 }
import ../rules/sign { Sign }
import ../rules/tube { Tube }
import ../wiring { Electrode }
import ./reach

// An electrode slides along its own tube while it's carried, and comes off if it's pulled away.
// Returns whether it moved.
pub fn carry(edit sign: Sign, edit held: Electrode, to: Vec2) -> Bool {
  edit tube = sign.tubes[held.tube]
  was = held.cell
  others = if held.pole == :anode { [] } else { tube.cathodes.filter(cell => cell != was) }
  held.cell = free_cell(tube, to, others)
  if held.cell == was { return false }

  match held.pole {
    :anode => tube.clip_anode(held.cell)
    :cathode => tube.clip_cathodes(if held.cell is some(cell) { others + [cell] } else { others })
  }

  true
}

// The nearest cell that isn't taken, if any of the tube is in reach. That cell needn't be, so a
// clip isn't lost by letting go of it over a row of others.
fn free_cell(tube: Tube, at: Vec2, taken: [Size]) -> Size? {
  if reach.nearest_cell(tube.glass, at) is none { return none }
  List<Size>
    .filled_by(tube.glass.cells.size, cell => cell)
    .filter(cell => not taken.has(cell))
    .min_by(cell => (tube.glass.cells[cell].at - at).length())
}
