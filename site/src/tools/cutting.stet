// Cutting takes cells out of the sign, and seals the glass on each side.
import shading { Vec2 }
import ../rules/gas { Gas }
import ../rules/glass { Cell, Glass }
import ../rules/glasswork
import ../rules/sign { Sign, total_in }
import ../rules/tube { Tube }

pub const cut_reach: F32 = 2.4

// A piece with fewer cells than this to show is swept up.
const smallest_piece = 4

// What a cut through these points does. A tube that it misses is just as it was. Any other tube is
// a new piece of just one tube that it met, and no gas is made.
pub spec fn is_cut(before: [Tube], after: [Tube], points: [Vec2]) -> Bool {
  (every tube in before {
    is_met(tube, points) or any same in after { identical(same, tube) }
  })
    and (every tube in after {
      any source in before { is_left_of(tube, source, points) }
    })
    and (every kind: Gas { total_in(after, kind) <= total_in(before, kind) })
}

pub spec fn is_met(tube: Tube, points: [Vec2]) -> Bool {
  any cell in tube.glass.cells { not is_spared(cell, points) }
}

spec fn is_left_of(tube: Tube, source: Tube, points: [Vec2]) -> Bool {
  if not is_met(source, points) { return identical(tube, source) }
  tube.is_new()
    and is_part(tube.glass, source.glass)
    and every cell in tube.glass.cells { is_spared(cell, points) }
}

// Whether each cell is one of the source's, in the same place and with the same gas.
spec fn is_part(glass: Glass, source: Glass) -> Bool {
  every cell in glass.cells {
    any same in source.cells { identical(same, cell) }
  }
}

fn is_spared(cell: Cell, points: [Vec2]) -> Bool {
  points.all(at => (cell.at - at).length() > cut_reach)
}

// Each piece that's left is made anew as a tube, with the gas and the electrodes that were on it.
// Returns whether the line met any glass.
pub fn cut(edit sign: Sign, line: [Vec2]) -> ignorable Bool {
  claim is_cut(old sign.tubes, sign.tubes, glasswork.even_points(line))
  claim result or identical(sign, old sign)

  points = glasswork.even_points(line)
  var tubes = List<Tube>(), has_cut = false
  for k, tube in take replace(edit sign.tubes, []) {
    invariant is_cut((old sign.tubes)[..k], tubes, points)
    invariant has_cut or identical(tubes, (old sign.tubes)[..k])

    is_kept = tube.glass.cells.map(cell => is_spared(cell, points))
    has_cut = has_cut or is_kept.has(false)
    if is_kept.has(false) {
      tubes.append(swept(pieces_of(part(tube, is_kept))))
    } else {
      tubes.push(tube)
    }
  }

  sign.tubes = tubes
  has_cut
}

fn swept(take pieces: List<Tube>) -> List<Tube> {
  claim every piece in result {
    any same in old pieces { identical(same, piece) }
  }

  claim every kind: Gas { total_in(result, kind) <= total_in(old pieces, kind) }

  pieces.filter(piece => piece.glass.cells.count(cell => not cell.is_painted) >= smallest_piece)
}

fn pieces_of(take tube: Tube) -> List<Tube> {
  claim every piece in result { piece.is_new() and is_part(piece.glass, old tube.glass) }
  claim every kind: Gas { total_in(result, kind) == old tube.glass.total(kind) }

  var pieces = List<Tube>(), rest = tube
  while not rest.glass.cells.is_empty() {
    invariant every piece in pieces { piece.is_new() and is_part(piece.glass, old tube.glass) }
    invariant is_part(rest.glass, old tube.glass)
    invariant every kind: Gas {
      total_in(pieces, kind) + rest.glass.total(kind) == old tube.glass.total(kind)
    }

    is_joined = glasswork.steps_from(rest.glass, 0).map(steps => steps is not none)
    is_apart = is_joined.map(joined => not joined)
    prove every kind: Gas {
      total_kept(rest.glass.cells, is_joined, kind) + total_kept(rest.glass.cells, is_apart, kind)
        == rest.glass.total(kind)
    } by {
      kept_or_not(rest.glass.cells, is_joined, is_apart, kind)
    }

    pieces.push(part(rest, is_joined))
    rest = part(rest, is_apart)
  }

  pieces
}

// The cells that are kept, and the links and electrodes that need no others.
fn part(tube: Tube, is_kept: [Bool]) -> Tube {
  require is_kept.size == tube.glass.cells.size
  claim result.is_new()
  claim every cell in result.glass.cells {
    any k, same in tube.glass.cells { is_kept[k] and identical(same, cell) }
  }

  claim every kind: Gas {
    result.glass.total(kind) == total_kept(tube.glass.cells, is_kept, kind)
  }

  var glass = Glass(), moved = List<Size?>()
  for k, cell in tube.glass.cells {
    invariant every kind: Gas {
      glass.total(kind) == total_kept(tube.glass.cells[..k], is_kept, kind)
    }

    invariant every added in glass.cells {
      any j, same in tube.glass.cells { is_kept[j] and identical(same, added) }
    }

    moved.push(if is_kept[k] { glass.add_cell(cell) } else { none })
  }

  for link in tube.glass.links {
    if moved[link.a] is some(a) and moved[link.b] is some(b) { glass.join(a, b) }
  }

  anode = if tube.electrode(:anode) is some(cell) { moved[cell] } else { none }
  cathode = if tube.electrode(:cathode) is some(cell) { moved[cell] } else { none }
  Tube.wired(glass, anode, cathode)
}

spec fn total_kept(cells: [Cell], is_kept: [Bool], kind: Gas) -> Int {
  claim 0 <= result <= cells.sum(cell => Int(cell.mix.amount(kind)))

  last = cells.last() else return 0
  k = cells.size - 1
  total_kept(cells[..k], is_kept, kind)
    + (if is_kept.get(k) == true { last.mix.amount(kind) } else { 0 })
}

proof fn kept_or_not(cells: [Cell], is_kept: [Bool], is_left: [Bool], kind: Gas) {
  require cells.size <= is_kept.size == is_left.size
  require every k, kept in is_kept { is_left[k] != kept }
  claim total_kept(cells, is_kept, kind) + total_kept(cells, is_left, kind)
    == cells.sum(cell => Int(cell.mix.amount(kind)))

  if cells.size > 0 { kept_or_not(cells[..cells.size - 1], is_kept, is_left, kind) }
}
