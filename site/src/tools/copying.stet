// Copying drags an outline away from a tube, and hangs the tube's twin where that's let go.
import shading { Camera2d, Vec2 }
import ../rules/laws
import ../rules/sign { Sign, keeps_books, keeps_past }
import ../rules/tube { Tube }
import ../stage
import ./limits
import ./refusal { Refusal }

const shortest_shift: F32 = 4

// A pointer's place is rounded on its way here, so a drag of just 4 units may measure a hair less.
const rounding: F32 = 0.001

// The outline of the tube with this index, which the pointer has dragged from one place to another.
pub data Outline { tube: Size, from: Vec2, to: Vec2 }

// How far it is from its tube. That's as far as the pointer has moved, until any of it would leave
// the part of the wall that's in view.
pub fn Outline.shift(self, sign: Sign, view: Camera2d) -> Vec2 {
  (top_left, bottom_right) =
    (stage.on_wall(view.top_left), stage.on_wall(view.top_left + view.size))
  var shift = @to - @from
  for cell in sign.tubes[@tube].glass.cells {
    shift = shift.max(top_left - cell.at).min(bottom_right - cell.at)
  }

  shift
}

// Whether the outline is far enough from its tube, and the wall has room for that much glass. It
// says 3.999 and 1600, and not the constants that the code uses, so that a slip in one of those
// would fail the proof.
pub spec fn can_hang(sign: Sign, outline: Outline, view: Camera2d) -> Bool {
  tube = sign.tubes.get(outline.tube) else return false
  not (outline.shift(sign, view).length() < 3.999)
    and sign.tubes.sum(other => other.glass.cells.size) + tube.glass.cells.size <= 1600
}

// A copy is one more tube, and those that were on the wall are just as they were.
pub spec fn is_copied(before: Sign, after: Sign, outline: Outline, view: Camera2d) -> Bool {
  tube = before.tubes.get(outline.tube) else return false
  made = after.tubes.last() else return false
  identical(after.tubes, before.tubes + [made])
    and keeps_past(before, after)
    and is_twin(made, tube, outline.shift(before, view))
    and made.is_new()
}

// It has the same clips, flasher and links, and each of its cells is the tube's, moved by `shift`.
spec fn is_twin(made: Tube, tube: Tube, shift: Vec2) -> Bool {
  laws.are_in_step(made, tube)
    and made.glass.links == tube.glass.links
    and made.glass.cells.size == tube.glass.cells.size
    and every k, cell in made.glass.cells {
      was = tube.glass.cells[k]
      identical(cell.at, was.at + shift)
        and cell.mix == was.mix
        and cell.is_painted == was.is_painted
    }
}

// This fails with a `Refusal` if the outline is too near its tube, or the wall has no room.
pub fn hang(edit sign: Sign, outline: Outline, view: Camera2d) {
  require outline.tube < sign.tubes.size
  claim succeeds == can_hang(old sign, outline, view)
  claim if fails { identical(sign, old sign) } else { is_copied(old sign, sign, outline, view) }

  // Copying a burning tube makes no charge out of nothing.
  claim keeps_books(old sign, sign)

  shift = outline.shift(sign, view)
  if shift.length() < shortest_shift - rounding { fail Refusal.too_near }
  made = sign.tubes[outline.tube].twin(shift)
  limits.check_wall(sign.tubes, made)
  sign.tubes.push(made)
}
