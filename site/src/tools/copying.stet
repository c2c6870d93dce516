// Copying drags an outline away from a tube, and hangs the tube's twin where that's let go.
import shading { Camera2d, Vec2 }
import ../rules/sign { Sign }
import ../stage
import ./welding { Refusal }

const shortest_shift: F32 = 4

// A pointer's place is rounded on its way here, so a drag of just 4 units may measure a hair less.
const rounding: F32 = 0.001

// The outline of the tube with this index, which the pointer has dragged from one place to another.
pub data Outline { tube: Size, from: Vec2, to: Vec2 }

// How far it is from its tube. That's as far as the pointer has moved, until any of it would leave
// the part of the wall that's in view.
pub fn Outline.shift(self, sign: Sign, view: Camera2d) -> Vec2 {
  (top_left, bottom_right) =
    (stage.on_wall(view.top_left), stage.on_wall(view.top_left + view.size))
  var shift = @to - @from
  for cell in sign.tubes[@tube].glass.cells {
    shift = shift.max(top_left - cell.at).min(bottom_right - cell.at)
  }

  shift
}

// This fails with a `Refusal` if the outline is too near its tube, or the wall has no room.
pub fn hang(edit sign: Sign, outline: Outline, view: Camera2d) {
  shift = outline.shift(sign, view)
  if shift.length() < shortest_shift - rounding { fail Refusal.too_near }
  made = sign.tubes[outline.tube].twin(shift)
  welding.check_wall(sign.tubes, made)
  sign.tubes.push(made)
}
