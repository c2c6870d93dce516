// Cutting takes cells out of the sign, and seals the glass on each side.
import shading { Vec2 }
import ../rules/glass { Glass }
import ../rules/glasswork
import ../rules/sign { Sign }
import ../rules/tube { Tube }

pub const cut_reach: F32 = 2.4

// A piece with fewer cells than this to show is swept up.
const smallest_piece = 4

// Each piece that's left is made anew as a tube, with the gas and the electrodes that were on it.
// Returns whether the line met any glass.
pub fn cut(edit sign: Sign, line: [Vec2]) -> ignorable Bool {
  points = glasswork.even_points(line)
  var tubes = List<Tube>(), has_cut = false
  for tube in take replace(edit sign.tubes, []) {
    is_kept = tube.glass.cells.map(cell => points.all(at => (cell.at - at).length() > cut_reach))
    has_cut = has_cut or is_kept.has(false)
    if is_kept.has(false) { tubes.append(pieces_of(part(tube, is_kept))) } else { tubes.push(tube) }
  }

  sign.tubes = tubes
  has_cut
}

fn pieces_of(take tube: Tube) -> List<Tube> {
  var pieces = List<Tube>(), rest = tube
  while not rest.glass.cells.is_empty() {
    is_joined = glasswork.steps_from(rest.glass, 0).map(steps => steps is not none)
    pieces.push(part(rest, is_joined))
    rest = part(rest, is_joined.map(joined => not joined))
  }

  pieces.filter(piece => piece.glass.cells.count(cell => not cell.is_painted) >= smallest_piece)
}

// The cells that are kept, and the links and electrodes that need no others.
fn part(tube: Tube, is_kept: [Bool]) -> Tube {
  var glass = Glass(), moved = List<Size?>()
  for k, cell in tube.glass.cells {
    moved.push(if is_kept[k] { glass.add_cell(cell) } else { none })
  }

  for link in tube.glass.links {
    if moved[link.a] is some(a) and moved[link.b] is some(b) { glass.join(a, b) }
  }

  anode = if tube.electrode(:anode) is some(cell) { moved[cell] } else { none }
  cathode = if tube.electrode(:cathode) is some(cell) { moved[cell] } else { none }
  Tube.wired(glass, anode, cathode)
}
