// Cutting takes cells out of the sign, and seals the glass on each side.
import shading { Vec2 }
import ../rules/charge { Voltage }
import ../rules/flasher { Flasher }
import ../rules/gas { Gas }
import ../rules/glass { Cell, Glass, Link }
import ../rules/glasswork
import ../rules/joining
import ../rules/sign { Sign, keeps_books, keeps_past, left_from, stored_in, total_in }
import ../rules/spark { Spark }
import ../rules/tube { Tube, can_be_cathodes }

part proofs/cutting

pub const cut_reach: F32 = 2.4

// A piece with fewer cells than this to show is swept up.
const smallest_piece = 4

// Glass, with the charge and sparks in it and the electrodes on it. Unlike a tube, it may be in
// several pieces.
type Remnant {
  glass: Glass,
  stored: List<Voltage>,
  sparks: List<Spark>,
  anode: Size?,
  cathodes: List<Size>,
}
  claim @stored.size == @glass.cells.size and @sparks.size == @glass.links.size
  claim can_be_cathodes(@cathodes, @glass.cells.size)

fn Remnant.of(tube: Tube) -> Remnant {
  Remnant {
    glass: tube.glass,
    stored: tube.charges.stored,
    sparks: tube.sparks,
    anode: tube.anode,
    cathodes: tube.cathodes,
  }
}

// What a cut through these points does. No charge goes in or comes out, so all that the wall loses
// is counted as cut away.
pub spec fn is_cut(before: Sign, after: Sign, points: [Vec2]) -> Bool {
  are_cut(before.tubes, after.tubes, points)
    and keeps_books(before, after)
    and after.cut_away >= before.cut_away
}

// A tube that the cut misses is just as it was. Any other tube is a piece of just one tube that it
// met, whose flasher it has, at the start of a round. No gas is made.
spec fn are_cut(before: [Tube], after: [Tube], points: [Vec2]) -> Bool {
  (every tube in before {
    is_met(tube, points) or any same in after { identical(same, tube) }
  })
    and (every tube in after {
      any source in before { is_left_of(tube, source, points) }
    })
    and (every kind: Gas { total_in(after, kind) <= total_in(before, kind) })
}

pub spec fn is_met(tube: Tube, points: [Vec2]) -> Bool {
  any cell in tube.glass.cells { not is_spared(cell, points) }
}

spec fn is_left_of(tube: Tube, source: Tube, points: [Vec2]) -> Bool {
  opaque
  if not is_met(source, points) { return identical(tube, source) }
  is_part(Remnant.of(tube), Remnant.of(source))
    and tube.flasher == source.flasher
    and tube.ticks_into_round == 0
    and every cell in tube.glass.cells { is_spared(cell, points) }
}

// Whether each cell is one of the source's, in the same place and with the same gas and charge, and
// each link is one of the source's, as lit and as warm as it was.
spec fn is_part(piece: Remnant, source: Remnant) -> Bool {
  (cells, had) = (piece.glass.cells, source.glass.cells)
  (every k, cell in cells {
    any j, same in had {
      identical(same, cell) and source.stored[j] == piece.stored[k]
    }
  })
    and every k, link in piece.glass.links {
      any j, same in source.glass.links {
        identical(had[same.a], cells[link.a])
          and identical(had[same.b], cells[link.b])
          and source.sparks[j] == piece.sparks[k]
      }
    }
}

// The scissors compare a length, and not its square. reach.stet says why that stays.
fn is_spared(cell: Cell, points: [Vec2]) -> Bool {
  points.all(at => (cell.at - at).length() > cut_reach)
}

// Each piece that's left is a tube, with the gas, the charge, the electrodes and the flasher that
// it had. Returns whether the line met any glass.
pub fn cut(edit sign: Sign, line: [Vec2]) -> ignorable Bool {
  claim is_cut(old sign, sign, glasswork.even_points(line))
  claim result or identical(sign, old sign)

  points = glasswork.even_points(line)
  var tubes = List<Tube>(), has_cut = false
  for k, tube in take replace(edit sign.tubes, []) {
    invariant are_cut((old sign.tubes)[..k], tubes, points)
    invariant has_cut or (identical(tubes, (old sign.tubes)[..k]) and keeps_past(old sign, sign))
    invariant sign.passed + left_from(tubes) == old sign.passed + left_from((old sign.tubes)[..k])
    invariant sign.cut_away + stored_in(tubes)
      == old sign.cut_away + stored_in((old sign.tubes)[..k])
    invariant sign.cut_away >= old sign.cut_away

    if tube.glass.cells.any(cell => not is_spared(cell, points)) {
      has_cut = true
      pieces = pieces_left(tube, points)
      sign.passed += tube.charges.left
      kept = pieces.sum(piece => piece.charges.stored.sum())
      prove stored_in(tubes + pieces) == stored_in(tubes) + kept
      sign.cut_away += tube.charges.stored.sum() - kept
      tubes.append(pieces)
    } else {
      tubes.push(tube)
    }
  }

  sign.tubes = tubes
  has_cut
}

fn pieces_left(tube: Tube, points: [Vec2]) -> List<Tube> {
  proved require is_met(tube, points)
  claim every piece in result { is_left_of(piece, tube, points) }
  claim every kind: Gas { total_in(result, kind) <= tube.glass.total(kind) }
  claim stored_in(result) <= tube.charges.stored.sum() and left_from(result) == 0

  is_kept = tube.glass.cells.map(cell => is_spared(cell, points))
  swept(pieces_of(part(Remnant.of(tube), is_kept), tube.flasher))
}

fn swept(take pieces: List<Tube>) -> List<Tube> {
  claim every piece in result {
    any same in old pieces { identical(same, piece) }
  }

  claim every kind: Gas { total_in(result, kind) <= total_in(old pieces, kind) }
  claim stored_in(result) <= stored_in(old pieces)

  pieces.filter(piece => piece.glass.cells.count(cell => not cell.is_painted) >= smallest_piece)
}

// Takes off all that's joined to the first cell as one tube, until nothing is left.
fn pieces_of(take remnant: Remnant, flasher: Flasher) -> List<Tube> {
  claim every piece in result { piece.flasher == flasher and piece.ticks_into_round == 0 }
  claim every piece in result {
    piece.charges.left == 0 and is_part(Remnant.of(piece), old remnant)
  }

  claim every kind: Gas { total_in(result, kind) == old remnant.glass.total(kind) }
  claim stored_in(result) == old remnant.stored.sum()

  var pieces = List<Tube>(), rest = remnant
  while not rest.glass.cells.is_empty() {
    invariant every piece in pieces {
      piece.charges.left == 0 and is_part(Remnant.of(piece), old remnant)
    }

    invariant is_part(rest, old remnant)
    invariant stored_in(pieces) + rest.stored.sum() == old remnant.stored.sum()
    invariant every kind: Gas {
      total_in(pieces, kind) + rest.glass.total(kind) == old remnant.glass.total(kind)
    }

    is_joined = glasswork.steps_from(rest.glass, 0).map(steps => steps is not none)
    is_apart = is_joined.map(joined => not joined)
    proof kept_or_not(rest.glass.cells, is_joined, is_apart)
    proof stored_kept_or_not(rest.stored, is_joined, is_apart)
    found = part(rest, is_joined)
    pieces.push(
      Tube.remade(found.glass, found.stored, found.sparks, found.anode, found.cathodes, flasher)
    )
    rest = part(rest, is_apart)
  }

  pieces
}

// The cells that are kept, and the links and electrodes that need no others.
fn part(remnant: Remnant, is_kept: [Bool]) -> Remnant {
  require is_kept.size == remnant.glass.cells.size
  claim if is_one_piece_of(remnant.glass, is_kept) { result.glass.is_one_piece() }
  claim every cell in result.glass.cells {
    any k, same in remnant.glass.cells { is_kept[k] and identical(same, cell) }
  }

  claim is_part(result, remnant) and result.stored.sum() == stored_kept(remnant.stored, is_kept)
  claim every kind: Gas {
    result.glass.total(kind) == total_kept(remnant.glass.cells, is_kept, kind)
  }

  var glass = Glass()
  (stored, copies) = copy_cells(edit glass, remnant, is_kept)
  sparks = copy_links(edit glass, remnant, copies)
  prove if is_one_piece_of(remnant.glass, is_kept) { glass.is_one_piece() } by {
    stays_in_one_piece(remnant.glass, is_kept, copies, glass)
  }

  anode = if remnant.anode is some(cell) { copies[cell] } else { none }
  Remnant { cathodes: copy_cathodes(remnant.cathodes, copies), glass, stored, sparks, anode }
}

// Copies the cells that are kept into empty glass. Returns their charges, and for each of the
// remnant's cells, the index of its copy if it has one.
fn copy_cells(
  edit glass: Glass,
  remnant: Remnant,
  is_kept: [Bool],
) -> (List<Voltage>, List<Size?>) {
  proved require glass.cells.is_empty() and is_kept.size == remnant.glass.cells.size
  claim result.1.size == is_kept.size
    and are_cells_copied(remnant, is_kept, glass, result.0, result.1)

  var stored = List<Voltage>(), copies = List<Size?>()
  for k, cell in remnant.glass.cells {
    invariant copies.size == k and are_cells_copied(remnant, is_kept, glass, stored, copies)

    copies.push(if is_kept[k] { glass.add_cell(cell) } else { none })
    if is_kept[k] { stored.push(remnant.stored[k]) }
  }

  (stored, copies)
}

// Copies each link whose two cells were both copied, and returns their sparks.
fn copy_links(edit glass: Glass, remnant: Remnant, copies: [Size?]) -> List<Spark> {
  proved require glass.links.is_empty() and copies.size == remnant.glass.cells.size
  claim identical(glass.cells, old glass.cells)
    and are_links_copied(remnant, copies, glass.links, result)
  claim are_rejoined(remnant.glass.links, copies, glass.links)

  var sparks = List<Spark>()
  for k, link in remnant.glass.links {
    if copies[link.a] is some(a) and copies[link.b] is some(b) { glass.join(a, b) }

    // If the link was copied, its spark goes with it.
    if sparks.size < glass.links.size { sparks.push(remnant.sparks[k]) }
  }

  sparks
}

fn copy_cathodes(cells: [Size], copies: [Size?]) -> List<Size> {
  proved require can_be_cathodes(cells, copies.size) and are_distinct(copies)
  claim result.size <= cells.size
  claim every cell in result {
    copies.has(cell) and result.count(other => other == cell) == 1
  }

  var cathodes = List<Size>()
  for k, cell in cells {
    invariant cathodes.size <= k and every index in cathodes {
      cathodes.count(other => other == index) == 1
        and any done in cells[..k] { copies[done] == index }
    }

    if copies[cell] is some(index) { cathodes.push(index) }
  }

  cathodes
}
