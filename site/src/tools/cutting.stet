// Cutting takes cells out of the sign, and seals the glass on each side.
import shading { Vec2 }
import ../rules/gas { Gas }
import ../rules/glass { Cell, Glass }
import ../rules/glasswork
import ../rules/joining
import ../rules/sign { Sign, keeps_books, total_in }
import ../rules/tube { Tube }

pub const cut_reach: F32 = 2.4

// A piece with fewer cells than this to show is swept up.
const smallest_piece = 4

// Glass and the electrodes on it. Unlike a tube, it may be in several pieces.
data Remnant { glass: Glass, anode: Size?, cathode: Size? }

// What a cut through these points does. A tube that it misses is just as it was. Any other tube is
// a new piece of just one tube that it met, and no gas is made.
pub spec fn is_cut(before: [Tube], after: [Tube], points: [Vec2]) -> Bool {
  (every tube in before {
    is_met(tube, points) or any same in after { identical(same, tube) }
  })
    and (every tube in after {
      any source in before { is_left_of(tube, source, points) }
    })
    and (every kind: Gas { total_in(after, kind) <= total_in(before, kind) })
}

pub spec fn is_met(tube: Tube, points: [Vec2]) -> Bool {
  any cell in tube.glass.cells { not is_spared(cell, points) }
}

spec fn is_left_of(tube: Tube, source: Tube, points: [Vec2]) -> Bool {
  if not is_met(source, points) { return identical(tube, source) }
  is_part(tube.glass, source.glass)
    and keeps_discharge(tube, source)
    and every cell in tube.glass.cells { is_spared(cell, points) }
}

// Whether each cell has the charge that it had, and each link is as lit and as warm as it was.
spec fn keeps_discharge(piece: Tube, source: Tube) -> Bool {
  (cells, had) = (piece.glass.cells, source.glass.cells)
  (every k, cell in cells {
    any j, same in had {
      identical(same, cell) and source.charges.stored[j] == piece.charges.stored[k]
    }
  })
    and every k, link in piece.glass.links {
      any j, same in source.glass.links {
        identical(had[same.a], cells[link.a])
          and identical(had[same.b], cells[link.b])
          and source.sparks[j] == piece.sparks[k]
      }
    }
}

// Whether each cell is one of the source's, in the same place and with the same gas.
spec fn is_part(glass: Glass, source: Glass) -> Bool {
  every cell in glass.cells {
    any same in source.cells { identical(same, cell) }
  }
}

fn is_spared(cell: Cell, points: [Vec2]) -> Bool {
  points.all(at => (cell.at - at).length() > cut_reach)
}

// Each piece that's left is made anew as a tube, with the gas and the electrodes that were on it.
// Returns whether the line met any glass.
pub fn cut(edit sign: Sign, line: [Vec2]) -> ignorable Bool {
  claim is_cut(old sign.tubes, sign.tubes, glasswork.even_points(line))
  claim keeps_books(old sign, sign)
  claim result or identical(sign, old sign)

  points = glasswork.even_points(line)
  var tubes = List<Tube>(), has_cut = false
  for k, tube in take replace(edit sign.tubes, []) {
    invariant is_cut((old sign.tubes)[..k], tubes, points)
    invariant has_cut or identical(tubes, (old sign.tubes)[..k])

    is_kept = tube.glass.cells.map(cell => is_spared(cell, points))
    has_cut = has_cut or is_kept.has(false)
    if is_kept.has(false) {
      whole = Remnant {
        glass: tube.glass,
        anode: tube.electrode(:anode),
        cathode: tube.electrode(:cathode),
      }

      tubes.append(swept(pieces_of(part(whole, is_kept))))
    } else {
      tubes.push(tube)
    }
  }

  sign.tubes = tubes
  has_cut
}

fn swept(take pieces: List<Tube>) -> List<Tube> {
  claim every piece in result {
    any same in old pieces { identical(same, piece) }
  }

  claim every kind: Gas { total_in(result, kind) <= total_in(old pieces, kind) }

  pieces.filter(piece => piece.glass.cells.count(cell => not cell.is_painted) >= smallest_piece)
}

fn pieces_of(take remnant: Remnant) -> List<Tube> {
  claim every piece in result { piece.is_new() and is_part(piece.glass, old remnant.glass) }
  claim every kind: Gas { total_in(result, kind) == old remnant.glass.total(kind) }

  var pieces = List<Tube>(), rest = remnant
  while not rest.glass.cells.is_empty() {
    invariant every piece in pieces { piece.is_new() and is_part(piece.glass, old remnant.glass) }
    invariant is_part(rest.glass, old remnant.glass)
    invariant every kind: Gas {
      total_in(pieces, kind) + rest.glass.total(kind) == old remnant.glass.total(kind)
    }

    is_joined = glasswork.steps_from(rest.glass, 0).map(steps => steps is not none)
    is_apart = is_joined.map(joined => not joined)
    prove every kind: Gas {
      total_kept(rest.glass.cells, is_joined, kind) + total_kept(rest.glass.cells, is_apart, kind)
        == rest.glass.total(kind)
    } by {
      kept_or_not(rest.glass.cells, is_joined, is_apart, kind)
    }

    found = part(rest, is_joined)
    pieces.push(Tube.wired(found.glass, found.anode, found.cathode))
    rest = part(rest, is_apart)
  }

  pieces
}

// The cells that are kept, and the links and electrodes that need no others.
fn part(remnant: Remnant, is_kept: [Bool]) -> Remnant {
  require is_kept.size == remnant.glass.cells.size
  claim if is_one_piece_of(remnant.glass, is_kept) { result.glass.is_one_piece() }
  claim every cell in result.glass.cells {
    any k, same in remnant.glass.cells { is_kept[k] and identical(same, cell) }
  }

  claim every kind: Gas {
    result.glass.total(kind) == total_kept(remnant.glass.cells, is_kept, kind)
  }

  var glass = Glass(), moved = List<Size?>()
  for k, cell in remnant.glass.cells {
    invariant every kind: Gas {
      glass.total(kind) == total_kept(remnant.glass.cells[..k], is_kept, kind)
    }

    invariant moved.size == k and every j, place in moved { (place is not none) == is_kept[j] }

    moved.push(if is_kept[k] { glass.add_cell(cell) } else { none })
  }

  for k, link in remnant.glass.links {
    invariant every done in remnant.glass.links[..k] {
      if moved[done.a] is some(a) and moved[done.b] is some(b) {
        joining.are_joined(glass.links, a, b)
      }
    }

    if moved[link.a] is some(a) and moved[link.b] is some(b) { glass.join(a, b) }
  }

  prove if is_one_piece_of(remnant.glass, is_kept) { glass.is_one_piece() } by {
    stays_in_one_piece(remnant.glass, is_kept, moved, glass)
  }

  anode = if remnant.anode is some(cell) { moved[cell] } else { none }
  cathode = if remnant.cathode is some(cell) { moved[cell] } else { none }
  Remnant { glass, anode, cathode }
}

// Whether these are just the cells that are joined to the first one.
spec fn is_one_piece_of(glass: Glass, is_kept: [Bool]) -> Bool {
  is_kept.get(0) == true
    and joining.are_sealed(glass.links, is_kept)
    and every cell, kept in is_kept {
      if kept { joining.are_joined(glass.links, 0, cell) }
    }
}

spec fn total_kept(cells: [Cell], is_kept: [Bool], kind: Gas) -> Int {
  claim 0 <= result <= cells.sum(cell => Int(cell.mix.amount(kind)))

  last = cells.last() else return 0
  k = cells.size - 1
  total_kept(cells[..k], is_kept, kind)
    + (if is_kept.get(k) == true { last.mix.amount(kind) } else { 0 })
}

proof fn kept_or_not(cells: [Cell], is_kept: [Bool], is_left: [Bool], kind: Gas) {
  require cells.size <= is_kept.size == is_left.size
  require every k, kept in is_kept { is_left[k] != kept }
  claim total_kept(cells, is_kept, kind) + total_kept(cells, is_left, kind)
    == cells.sum(cell => Int(cell.mix.amount(kind)))

  if cells.size > 0 { kept_or_not(cells[..cells.size - 1], is_kept, is_left, kind) }
}

// No link leaves the cells that are kept, so all that joined them has been copied with them.
proof fn stays_in_one_piece(source: Glass, is_kept: [Bool], moved: [Size?], glass: Glass) {
  require is_one_piece_of(source, is_kept) and moved.size == is_kept.size == source.cells.size
  require every cell, place in moved { (place is not none) == is_kept[cell] }
  require every index in 0..glass.cells.size { moved.has(index) }
  require every link in source.links {
    if moved[link.a] is some(a) and moved[link.b] is some(b) {
      joining.are_joined(glass.links, a, b)
    }
  }

  claim glass.is_one_piece()

  spec places = moved.map(place => place else 0)
  prove every cell, place in moved {
    if place is some(index) { joining.are_joined(glass.links, places[0], index) }
  } by {
    joining.stay_joined(source.links, glass.links, places, 0, cell)
  }
}
