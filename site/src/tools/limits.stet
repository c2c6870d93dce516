// How much glass a tube and the wall may have. These limits keep a frame quick, since a tube's cost
// grows with the square of its length.
import ../rules/tube { Tube }
import ./refusal { Refusal }

pub const most_cells_in_tube = 500
pub const most_cells_in_sign = 1600

// Refuses a tube that's too long, or that the wall has no room for beside the others.
pub fn check_room(others: [Tube], made: Tube) {
  if made.glass.cells.size > most_cells_in_tube { fail Refusal.tube_too_long }
  check_wall(others, made)
}

pub fn check_wall(others: [Tube], made: Tube) {
  if others.sum(tube => tube.glass.cells.size) + made.glass.cells.size > most_cells_in_sign {
    fail Refusal.wall_full
  }
}
