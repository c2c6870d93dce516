// Cutting takes cells out of the sign, and seals the glass on each side.
import shading { Vec2 }
import ../rules/charge { Voltage }
import ../rules/flasher { Flasher }
import ../rules/gas { Gas }
import ../rules/glass { Cell, Glass }
import ../rules/glasswork
import ../rules/joining
import ../rules/sign { Sign, keeps_books, keeps_past, left_from, stored_in, total_in }
import ../rules/spark { Spark }
import ../rules/tube { Tube, can_be_cathodes }

pub const cut_reach: F32 = 2.4

// A piece with fewer cells than this to show is swept up.
const smallest_piece = 4

// Glass, with the charge and sparks in it and the electrodes on it. Unlike a tube, it may be in
// several pieces.
type Remnant {
  glass: Glass,
  stored: List<Voltage>,
  sparks: List<Spark>,
  anode: Size?,
  cathodes: List<Size>,
}
  claim @stored.size == @glass.cells.size and @sparks.size == @glass.links.size
  claim can_be_cathodes(@cathodes, @glass.cells.size)

fn Remnant.of(tube: Tube) -> Remnant {
  Remnant {
    glass: tube.glass,
    stored: tube.charges.stored,
    sparks: tube.sparks,
    anode: tube.anode,
    cathodes: tube.cathodes,
  }
}

// What a cut through these points does. No charge goes in or comes out, so all that the wall loses
// is counted as cut away.
pub spec fn is_cut(before: Sign, after: Sign, points: [Vec2]) -> Bool {
  are_cut(before.tubes, after.tubes, points)
    and keeps_books(before, after)
    and after.cut_away >= before.cut_away
}

// A tube that the cut misses is just as it was. Any other tube is a piece of just one tube that it
// met, whose flasher it has, at the start of a round. No gas is made.
spec fn are_cut(before: [Tube], after: [Tube], points: [Vec2]) -> Bool {
  (every tube in before {
    is_met(tube, points) or any same in after { identical(same, tube) }
  })
    and (every tube in after {
      any source in before { is_left_of(tube, source, points) }
    })
    and (every kind: Gas { total_in(after, kind) <= total_in(before, kind) })
}

pub spec fn is_met(tube: Tube, points: [Vec2]) -> Bool {
  any cell in tube.glass.cells { not is_spared(cell, points) }
}

spec fn is_left_of(tube: Tube, source: Tube, points: [Vec2]) -> Bool {
  opaque
  if not is_met(source, points) { return identical(tube, source) }
  is_part(Remnant.of(tube), Remnant.of(source))
    and tube.flasher == source.flasher
    and tube.ticks_into_round == 0
    and every cell in tube.glass.cells { is_spared(cell, points) }
}

// Whether each cell is one of the source's, in the same place and with the same gas and charge, and
// each link is one of the source's, as lit and as warm as it was.
spec fn is_part(piece: Remnant, source: Remnant) -> Bool {
  (cells, had) = (piece.glass.cells, source.glass.cells)
  (every k, cell in cells {
    any j, same in had {
      identical(same, cell) and source.stored[j] == piece.stored[k]
    }
  })
    and every k, link in piece.glass.links {
      any j, same in source.glass.links {
        identical(had[same.a], cells[link.a])
          and identical(had[same.b], cells[link.b])
          and source.sparks[j] == piece.sparks[k]
      }
    }
}

fn is_spared(cell: Cell, points: [Vec2]) -> Bool {
  points.all(at => (cell.at - at).length() > cut_reach)
}

// Each piece that's left is a tube, with the gas, the charge, the electrodes and the flasher that
// it had. Returns whether the line met any glass.
pub fn cut(edit sign: Sign, line: [Vec2]) -> ignorable Bool {
  claim is_cut(old sign, sign, glasswork.even_points(line))
  claim result or identical(sign, old sign)

  points = glasswork.even_points(line)
  var tubes = List<Tube>(), has_cut = false
  for k, tube in take replace(edit sign.tubes, []) {
    invariant are_cut((old sign.tubes)[..k], tubes, points)
    invariant has_cut or (identical(tubes, (old sign.tubes)[..k]) and keeps_past(old sign, sign))
    invariant sign.passed + left_from(tubes) == old sign.passed + left_from((old sign.tubes)[..k])
    invariant sign.cut_away + stored_in(tubes)
      == old sign.cut_away + stored_in((old sign.tubes)[..k])
    invariant sign.cut_away >= old sign.cut_away

    if tube.glass.cells.any(cell => not is_spared(cell, points)) {
      has_cut = true
      pieces = pieces_left(tube, points)
      sign.passed += tube.charges.left
      kept = pieces.sum(piece => piece.charges.stored.sum())
      prove stored_in(tubes + pieces) == stored_in(tubes) + kept
      sign.cut_away += tube.charges.stored.sum() - kept
      tubes.append(pieces)
    } else {
      tubes.push(tube)
    }
  }

  sign.tubes = tubes
  has_cut
}

fn pieces_left(tube: Tube, points: [Vec2]) -> List<Tube> {
  proved require is_met(tube, points)
  claim every piece in result { is_left_of(piece, tube, points) }
  claim every kind: Gas { total_in(result, kind) <= tube.glass.total(kind) }
  claim stored_in(result) <= tube.charges.stored.sum() and left_from(result) == 0

  is_kept = tube.glass.cells.map(cell => is_spared(cell, points))
  swept(pieces_of(part(Remnant.of(tube), is_kept), tube.flasher))
}

fn swept(take pieces: List<Tube>) -> List<Tube> {
  claim every piece in result {
    any same in old pieces { identical(same, piece) }
  }

  claim every kind: Gas { total_in(result, kind) <= total_in(old pieces, kind) }
  claim stored_in(result) <= stored_in(old pieces)

  pieces.filter(piece => piece.glass.cells.count(cell => not cell.is_painted) >= smallest_piece)
}

fn pieces_of(take remnant: Remnant, flasher: Flasher) -> List<Tube> {
  claim every piece in result { piece.flasher == flasher and piece.ticks_into_round == 0 }
  claim every piece in result {
    piece.charges.left == 0 and is_part(Remnant.of(piece), old remnant)
  }

  claim every kind: Gas { total_in(result, kind) == old remnant.glass.total(kind) }
  claim stored_in(result) == old remnant.stored.sum()

  var pieces = List<Tube>(), rest = remnant
  while not rest.glass.cells.is_empty() {
    invariant every piece in pieces {
      piece.charges.left == 0 and is_part(Remnant.of(piece), old remnant)
    }

    invariant is_part(rest, old remnant)
    invariant stored_in(pieces) + rest.stored.sum() == old remnant.stored.sum()
    invariant every kind: Gas {
      total_in(pieces, kind) + rest.glass.total(kind) == old remnant.glass.total(kind)
    }

    is_joined = glasswork.steps_from(rest.glass, 0).map(steps => steps is not none)
    is_apart = is_joined.map(joined => not joined)
    prove every kind: Gas {
      total_kept(rest.glass.cells, is_joined, kind) + total_kept(rest.glass.cells, is_apart, kind)
        == rest.glass.total(kind)
    } by {
      kept_or_not(rest.glass.cells, is_joined, is_apart, kind)
    }

    proof stored_kept_or_not(rest.stored, is_joined, is_apart)
    found = part(rest, is_joined)
    pieces.push(
      Tube.remade(found.glass, found.stored, found.sparks, found.anode, found.cathodes, flasher)
    )
    rest = part(rest, is_apart)
  }

  pieces
}

// The cells that are kept, and the links and electrodes that need no others.
fn part(remnant: Remnant, is_kept: [Bool]) -> Remnant {
  require is_kept.size == remnant.glass.cells.size
  claim if is_one_piece_of(remnant.glass, is_kept) { result.glass.is_one_piece() }
  claim every cell in result.glass.cells {
    any k, same in remnant.glass.cells { is_kept[k] and identical(same, cell) }
  }

  claim is_part(result, remnant) and result.stored.sum() == stored_kept(remnant.stored, is_kept)
  claim every kind: Gas {
    result.glass.total(kind) == total_kept(remnant.glass.cells, is_kept, kind)
  }

  var glass = Glass(), stored = List<Voltage>(), sparks = List<Spark>(), moved = List<Size?>()
  for k, cell in remnant.glass.cells {
    invariant moved.size == k and every j, place in moved { (place is not none) == is_kept[j] }
    invariant stored.size == glass.cells.size
      and stored.sum() == stored_kept(remnant.stored[..k], is_kept)
    invariant every j, place in moved {
      if place is some(index) {
        index < stored.size
          and identical(glass.cells[index], remnant.glass.cells[j])
          and stored[index] == remnant.stored[j]
      }
    }

    invariant every j, place in moved {
      every i in 0..j { place is none or moved[i] != place }
    }

    moved.push(if is_kept[k] { glass.add_cell(cell) } else { none })
    if is_kept[k] { stored.push(remnant.stored[k]) }
  }

  for k, link in remnant.glass.links {
    invariant sparks.size == glass.links.size and every index, made in glass.links {
      any j, same in remnant.glass.links {
        moved[same.a] == made.a and moved[same.b] == made.b and remnant.sparks[j] == sparks[index]
      }
    }

    invariant every done in remnant.glass.links[..k] {
      if moved[done.a] is some(a) and moved[done.b] is some(b) {
        joining.are_joined(glass.links, a, b)
      }
    }

    if moved[link.a] is some(a) and moved[link.b] is some(b) { glass.join(a, b) }

    // If the link was copied, its spark goes with it.
    if sparks.size < glass.links.size { sparks.push(remnant.sparks[k]) }
  }

  prove if is_one_piece_of(remnant.glass, is_kept) { glass.is_one_piece() } by {
    stays_in_one_piece(remnant.glass, is_kept, moved, glass)
  }

  anode = if remnant.anode is some(cell) { moved[cell] } else { none }
  var cathodes = List<Size>()
  for k, cell in remnant.cathodes {
    invariant cathodes.size <= k and can_be_cathodes(cathodes, glass.cells.size)
    invariant every index in cathodes {
      any done in remnant.cathodes[..k] { moved[done] == index }
    }

    if moved[cell] is some(index) { cathodes.push(index) }
  }

  Remnant { glass, stored, sparks, anode, cathodes }
}

// Whether these are just the cells that are joined to the first one.
spec fn is_one_piece_of(glass: Glass, is_kept: [Bool]) -> Bool {
  is_kept.get(0) == true
    and joining.are_sealed(glass.links, is_kept)
    and every cell, kept in is_kept {
      if kept { joining.are_joined(glass.links, 0, cell) }
    }
}

spec fn total_kept(cells: [Cell], is_kept: [Bool], kind: Gas) -> Int {
  claim 0 <= result <= cells.sum(cell => Int(cell.mix.amount(kind)))

  last = cells.last() else return 0
  k = cells.size - 1
  total_kept(cells[..k], is_kept, kind)
    + (if is_kept.get(k) == true { last.mix.amount(kind) } else { 0 })
}

proof fn kept_or_not(cells: [Cell], is_kept: [Bool], is_left: [Bool], kind: Gas) {
  require cells.size <= is_kept.size == is_left.size
  require every k, kept in is_kept { is_left[k] != kept }
  claim total_kept(cells, is_kept, kind) + total_kept(cells, is_left, kind)
    == cells.sum(cell => Int(cell.mix.amount(kind)))

  if cells.size > 0 { kept_or_not(cells[..cells.size - 1], is_kept, is_left, kind) }
}

spec fn stored_kept(stored: [Voltage], is_kept: [Bool]) -> Int {
  claim 0 <= result <= stored.sum()

  last = stored.last() else return 0
  k = stored.size - 1
  stored_kept(stored[..k], is_kept) + (if is_kept.get(k) == true { last } else { 0 })
}

proof fn stored_kept_or_not(stored: [Voltage], is_kept: [Bool], is_left: [Bool]) {
  require stored.size <= is_kept.size == is_left.size
  require every k, kept in is_kept { is_left[k] != kept }
  claim stored_kept(stored, is_kept) + stored_kept(stored, is_left) == stored.sum()

  if stored.size > 0 {
    stored_kept_or_not(stored[..stored.size - 1], is_kept, is_left)
  }
}

// No link leaves the cells that are kept, so all that joined them has been copied with them.
proof fn stays_in_one_piece(source: Glass, is_kept: [Bool], moved: [Size?], glass: Glass) {
  require is_one_piece_of(source, is_kept) and moved.size == is_kept.size == source.cells.size
  require every cell, place in moved { (place is not none) == is_kept[cell] }
  require every index in 0..glass.cells.size { moved.has(index) }
  require every link in source.links {
    if moved[link.a] is some(a) and moved[link.b] is some(b) {
      joining.are_joined(glass.links, a, b)
    }
  }

  claim glass.is_one_piece()

  spec places = moved.map(place => place else 0)
  prove every cell, place in moved {
    if place is some(index) { joining.are_joined(glass.links, places[0], index) }
  } by {
    joining.stay_joined(source.links, glass.links, places, 0, cell)
  }
}
