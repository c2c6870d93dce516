// Laying glass along a line, and finding places on it.
import shading { Vec2 }
import ./gas { Gas, Mix }
import ./glass { Cell, Glass, Link }
import ./joining { are_joined }

// Neighboring cells are about this far apart. The wall is 160 wide.
pub const spacing: F32 = 2

// The cells at the two ends of a length of glass.
pub data Ends { first: Size, last: Size }

pub fn length_of(line: [Vec2]) -> F32 {
  var length: F32 = 0
  for k in 1..line.size { length += (line[k] - line[k - 1]).length() }
  length
}

// At least two evenly spaced points along a line, from its start to its end.
pub fn even_points(line: [Vec2], least_gaps: Size = 1) -> List<Vec2> {
  require line.size > 0

  length = length_of(line)
  gaps = (length / spacing).round().to_int_clamped(least_gaps, 100_000)
  var points: List<Vec2> = [line[0]], passed: F32 = 0
  for k in 1..line.size {
    stretch = (line[k] - line[k - 1]).length()
    while points.size < gaps {
      remaining = length * F32(points.size) / F32(gaps) - passed
      if remaining >= stretch { break }
      points.push(line[k - 1].mix(line[k], remaining / stretch))
    }

    passed += stretch
  }

  points.push(line[line.size - 1])
  points
}

// Whether the cells that were there are just as they were, and any new ones are full of one gas.
pub spec fn is_grown(before: [Cell], after: [Cell], kind: Gas) -> Bool {
  before.size <= after.size and every k, cell in after {
    if k < before.size { identical(cell, before[k]) } else { cell.mix == Mix.pure(kind) }
  }
}

// Whether the links that were there still are, and the new glass is all joined to its two ends.
pub spec fn is_laid(before: Glass, after: Glass, ends: Ends) -> Bool {
  before.cells.size <= after.cells.size
    and ends.first < after.cells.size
    and ends.last < after.cells.size
    and (every link in before.links { after.links.has(link) })
    and are_joined(after.links, ends.first, ends.last)
    and every cell in before.cells.size..after.cells.size {
      are_joined(after.links, ends.first, cell)
    }
}

pub proof fn bridge_makes_one_piece(before: Glass, offset: Size, after: Glass, ends: Ends) {
  require before.is_two_pieces(offset) and is_laid(before, after, ends)
  require ends.first < offset <= ends.last < before.cells.size
  claim after.is_one_piece()

  prove every cell in 0..offset { are_joined(after.links, 0, cell) }
  prove every cell in offset..before.cells.size { are_joined(after.links, offset, cell) }
  prove are_joined(after.links, 0, ends.first) and are_joined(after.links, offset, ends.last)
}

// Lays glass that's full of one gas along a line. It starts at the cell `from` and stops at the
// cell `to`, or makes a new sealed end where one of those is none.
pub fn lay(
  edit glass: Glass,
  line: [Vec2],
  kind: Gas,
  from: Size? = none,
  to: Size? = none,
  is_painted: Bool = false,
) -> Ends {
  require (if from is some(cell) { cell < glass.cells.size })
    and (if to is some(cell) { cell < glass.cells.size })
  claim is_grown(old glass.cells, glass.cells, kind)
  claim is_laid(old glass, glass, result) and (old glass.links).is_prefix_of(glass.links)
  claim (from is none or from == result.first) and (to is none or to == result.last)

  // It makes a link, unless it's from a cell to itself or to one that it opens into already.
  spec had = old glass.links
  claim glass.links.size > had.size
    or (from is some(a)
      and to is some(b)
      and (a == b or had.has(Link { a, b }) or had.has(Link { a: b, b: a })))

  // Paint goes on the cells between the ends, so there has to be one.
  points = even_points(line, least_gaps: if is_painted { 2 } else { 1 })
  mix = Mix.pure(kind)
  first = from else glass.add_cell(Cell { at: points[0], mix })
  var previous = first
  for at in points[1..points.size - 1] {
    invariant are_joined(glass.links, first, previous)
    invariant every cell in old glass.cells.size..glass.cells.size {
      are_joined(glass.links, first, cell)
    }

    added = glass.add_cell(Cell { at, mix, is_painted })
    glass.join(previous, added)
    previous = added
  }

  last = to else glass.add_cell(Cell { at: points[points.size - 1], mix })
  glass.join(previous, last)
  Ends { first, last }
}

// The cells that each cell opens into.
pub fn neighbors(glass: Glass) -> List<List<Size>> {
  claim result.size == glass.cells.size
  claim every link in glass.links { result[link.a].has(link.b) and result[link.b].has(link.a) }
  claim every cell, around in result {
    every next in around { are_joined(glass.links, cell, next) }
  }

  var found = List.filled(glass.cells.size, List<Size>())
  for link in glass.links {
    found[link.a].push(link.b)
    found[link.b].push(link.a)
  }

  found
}

// How many links each cell is from `start`, or none if it's sealed off from there.
pub fn steps_from(glass: Glass, start: Size) -> List<Size?> {
  claim result.size == glass.cells.size and result.get(start) is some(some(_))
  claim every cell, steps in result {
    if steps is not none { are_joined(glass.links, start, cell) }
  }

  claim every link in glass.links { (result[link.a] is none) == (result[link.b] is none) }

  around = neighbors(glass)
  var steps = List<Size?>.filled(glass.cells.size, none), waiting = Deque<(Size, Size)>()
  waiting.push_back((start, 0))
  while waiting.pop_front() is some((cell, count)) {
    invariant is_found(steps, waiting.items(), start)
    invariant every (next, _) in waiting.items() { are_joined(glass.links, start, next) }

    // So once nothing is waiting, no link leads out of the cells that were reached.
    invariant every link in glass.links {
      (steps[link.a] is none or is_found(steps, waiting.items(), link.b))
        and (steps[link.b] is none or is_found(steps, waiting.items(), link.a))
    }

    if steps[cell] is not none { continue }
    steps[cell] = count
    spec earlier = waiting.items()
    for k, next in around[cell] {
      invariant waiting.items().map(entry => entry.0)
        == earlier.map(entry => entry.0) + around[cell][..k]

      waiting.push_back((next, count + 1))
    }
  }

  steps
}

spec fn is_found(steps: [Size?], waiting: [(Size, Size)], cell: Size) -> Bool {
  steps.get(cell) is some(some(_)) or waiting.map(entry => entry.0).has(cell)
}

pub fn is_in_one_piece(glass: Glass) -> Bool {
  claim if result { glass.is_one_piece() }

  not steps_from(glass, 0).has(none)
}

// The ready-made signs are welded by eye, so a slip in one of their patterns is a panic.
pub fn insist_on_one_piece(glass: Glass) {
  claim glass.is_one_piece()

  if not is_in_one_piece(glass) { panic("some of a pattern's glass is sealed off") }
}

// It's 1 at a tube's end, and 3 at a fork.
pub fn arm_count(glass: Glass, cell: Size) -> Size {
  glass.links.count(link => link.a == cell or link.b == cell)
}

// How the reach to a cell is measured. `cells_near` repeats the sum, so that this checks it.
// tools/reach.stet says why clips are measured another way.
pub spec fn is_near(a: Vec2, b: Vec2, reach: F32) -> Bool {
  (a - b).length_squared() <= reach * reach
}

pub fn cells_near(glass: Glass, at: Vec2, reach: F32) -> List<Size> {
  claim every k in result {
    k < glass.cells.size and is_near(glass.cells[k].at, at, reach)
  }

  claim every k, cell in glass.cells {
    if is_near(cell.at, at, reach) { result.has(k) }
  }

  var found = List<Size>()
  for k, cell in glass.cells {
    if (cell.at - at).length_squared() <= reach * reach { found.push(k) }
  }

  found
}

// Whichever of these cells is nearest to a place. A tie goes to the one that's listed first.
pub fn nearest_among(glass: Glass, cells: [Size], at: Vec2) -> Size? {
  cells.min_by(k => (glass.cells[k].at - at).length())
}

// The nearest cell that a branch can be welded to. That's never a fork, since charge is shared
// fairly between two branches but not among more. Nor is it `taken`, which is about to be one.
pub fn weld_cell(glass: Glass, at: Vec2, reach: F32, taken: Size? = none) -> Size? {
  free = cells_near(glass, at, reach).filter(k => k != taken and arm_count(glass, k) < 3)
  nearest_among(glass, free, at)
}
