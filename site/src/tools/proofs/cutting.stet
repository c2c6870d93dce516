// What stays true while the cells that a cut keeps are copied, and lemmas about their gas, their
// charge and their staying joined.
part of cutting

// Of the cells that `copies` has got to, just those that are kept have a copy, with their gas and
// their charge. The glass has nothing else.
spec fn are_cells_copied(
  remnant: Remnant,
  is_kept: [Bool],
  glass: Glass,
  stored: [Voltage],
  copies: [Size?],
) -> Bool {
  count = copies.size
  count <= is_kept.size == remnant.stored.size
    and stored.size == glass.cells.size
    and glass.links.is_empty()
    and are_distinct(copies)
    and (every index in 0..stored.size { copies.has(index) })
    and (every k, place in copies {
      (place is not none) == is_kept[k]
        and if place is some(index) {
          index < stored.size
            and identical(glass.cells[index], remnant.glass.cells[k])
            and stored[index] == remnant.stored[k]
        }
    })
    and stored.sum() == stored_kept(remnant.stored[..count], is_kept)
    and every kind: Gas {
      glass.total(kind) == total_kept(remnant.glass.cells[..count], is_kept, kind)
    }
}

// No two cells have the same copy.
spec fn are_distinct(copies: [Size?]) -> Bool {
  every k, place in copies {
    every earlier in 0..k { place is none or copies[earlier] != place }
  }
}

// Each link is a copy of one of the remnant's, and has that one's spark.
spec fn are_links_copied(
  remnant: Remnant,
  copies: [Size?],
  links: [Link],
  sparks: [Spark],
) -> Bool {
  require copies.size == remnant.glass.cells.size

  sparks.size == links.size and every index, made in links {
    any k, same in remnant.glass.links {
      copies[same.a] == made.a and copies[same.b] == made.b and remnant.sparks[k] == sparks[index]
    }
  }
}

// Wherever both ends of a link were copied, their copies are joined.
spec fn are_rejoined(links: [Link], copies: [Size?], copied_links: [Link]) -> Bool {
  require every link in links { link.a < copies.size and link.b < copies.size }

  every link in links {
    if copies[link.a] is some(a) and copies[link.b] is some(b) {
      joining.are_joined(copied_links, a, b)
    }
  }
}

// Whether these are just the cells that are joined to the first one.
spec fn is_one_piece_of(glass: Glass, is_kept: [Bool]) -> Bool {
  is_kept.get(0) == true
    and joining.are_sealed(glass.links, is_kept)
    and every cell, kept in is_kept {
      if kept { joining.are_joined(glass.links, 0, cell) }
    }
}

spec fn total_kept(cells: [Cell], is_kept: [Bool], kind: Gas) -> Int {
  claim 0 <= result <= cells.sum(cell => Int(cell.mix.amount(kind)))

  last = cells.last() else return 0
  k = cells.size - 1
  total_kept(cells[..k], is_kept, kind)
    + (if is_kept.get(k) == true { last.mix.amount(kind) } else { 0 })
}

proof fn kept_or_not(cells: [Cell], is_kept: [Bool], is_left: [Bool]) {
  require cells.size <= is_kept.size == is_left.size
  require every k, kept in is_kept { is_left[k] != kept }
  claim every kind: Gas {
    total_kept(cells, is_kept, kind) + total_kept(cells, is_left, kind)
      == cells.sum(cell => Int(cell.mix.amount(kind)))
  }

  if cells.size > 0 { kept_or_not(cells[..cells.size - 1], is_kept, is_left) }
}

spec fn stored_kept(stored: [Voltage], is_kept: [Bool]) -> Int {
  claim 0 <= result <= stored.sum()

  last = stored.last() else return 0
  k = stored.size - 1
  stored_kept(stored[..k], is_kept) + (if is_kept.get(k) == true { last } else { 0 })
}

proof fn stored_kept_or_not(stored: [Voltage], is_kept: [Bool], is_left: [Bool]) {
  require stored.size <= is_kept.size == is_left.size
  require every k, kept in is_kept { is_left[k] != kept }
  claim stored_kept(stored, is_kept) + stored_kept(stored, is_left) == stored.sum()

  if stored.size > 0 {
    stored_kept_or_not(stored[..stored.size - 1], is_kept, is_left)
  }
}

// No link leaves the cells that are kept, so all that joined them has been copied with them.
proof fn stays_in_one_piece(source: Glass, is_kept: [Bool], copies: [Size?], glass: Glass) {
  require is_one_piece_of(source, is_kept) and copies.size == is_kept.size == source.cells.size
  require every cell, place in copies { (place is not none) == is_kept[cell] }
  require every index in 0..glass.cells.size { copies.has(index) }
  require are_rejoined(source.links, copies, glass.links)
  claim glass.is_one_piece()

  spec places = copies.map(place => place else 0)
  prove every cell, place in copies {
    if place is some(index) { joining.are_joined(glass.links, places[0], index) }
  } by {
    joining.stay_joined(source.links, glass.links, places, 0, cell)
  }
}
