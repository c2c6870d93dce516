// Laying glass along a line, and finding places on it.
import shading { Vec2 }
import ./gas { Gas, Mix }
import ./glass { Cell, Glass }

// Neighboring cells are about this far apart. The wall is 160 wide.
pub const spacing: F32 = 2

// The cells at the two ends of a length of glass.
pub data Ends { first: Size, last: Size }

pub fn length_of(line: [Vec2]) -> F32 {
  var length: F32 = 0
  for k in 1..line.size { length += (line[k] - line[k - 1]).length() }
  length
}

// At least two evenly spaced points along a line, from its start to its end.
pub fn even_points(line: [Vec2], least_gaps: Size = 1) -> List<Vec2> {
  require line.size > 0

  length = length_of(line)
  gaps = (length / spacing).round().to_int_clamped(least_gaps, 100_000)
  var points: List<Vec2> = [line[0]], passed: F32 = 0
  for k in 1..line.size {
    stretch = (line[k] - line[k - 1]).length()
    while points.size < gaps {
      remaining = length * F32(points.size) / F32(gaps) - passed
      if remaining >= stretch { break }
      points.push(line[k - 1].mix(line[k], remaining / stretch))
    }

    passed += stretch
  }

  points.push(line[line.size - 1])
  points
}

// Whether the cells that were there are just as they were, and any new ones are full of one gas.
pub spec fn is_grown(before: [Cell], after: [Cell], kind: Gas) -> Bool {
  before.size <= after.size and every k, cell in after {
    if k < before.size { identical(cell, before[k]) } else { cell.mix == Mix.pure(kind) }
  }
}

// Lays glass that's full of one gas along a line. It starts at the cell `from` and stops at the
// cell `to`, or makes a new sealed end where one of those is none.
pub fn lay(
  edit glass: Glass,
  line: [Vec2],
  kind: Gas,
  from: Size? = none,
  to: Size? = none,
  is_painted: Bool = false,
) -> Ends {
  claim is_grown(old glass.cells, glass.cells, kind)

  // Paint goes on the cells between the ends, so there has to be one.
  points = even_points(line, least_gaps: if is_painted { 2 } else { 1 })
  mix = Mix.pure(kind)
  first = from else glass.add_cell(Cell { at: points[0], mix })
  var previous = first
  for at in points[1..points.size - 1] {
    added = glass.add_cell(Cell { at, mix, is_painted })
    glass.join(previous, added)
    previous = added
  }

  last = to else glass.add_cell(Cell { at: points[points.size - 1], mix })
  glass.join(previous, last)
  Ends { first, last }
}

// The cells that each cell opens into.
pub fn neighbors(glass: Glass) -> List<List<Size>> {
  var found = List.filled(glass.cells.size, List<Size>())
  for link in glass.links {
    found[link.a].push(link.b)
    found[link.b].push(link.a)
  }

  found
}

// How many links each cell is from `start`, or none if it's sealed off from there.
pub fn steps_from(glass: Glass, start: Size) -> List<Size?> {
  around = neighbors(glass)
  var steps = List<Size?>.filled(glass.cells.size, none), waiting = Deque<(Size, Size)>()
  waiting.push_back((start, 0))
  while waiting.pop_front() is some((cell, count)) {
    if steps[cell] is not none { continue }
    steps[cell] = count
    for next in around[cell] { waiting.push_back((next, count + 1)) }
  }

  steps
}

// It's 1 at a tube's end, and 3 at a fork.
pub fn arm_count(glass: Glass, cell: Size) -> Size {
  glass.links.count(link => link.a == cell or link.b == cell)
}

pub spec fn is_near(a: Vec2, b: Vec2, reach: F32) -> Bool {
  (a - b).length_squared() <= reach * reach
}

pub fn cells_near(glass: Glass, at: Vec2, reach: F32) -> List<Size> {
  claim every k in result {
    k < glass.cells.size and is_near(glass.cells[k].at, at, reach)
  }

  var found = List<Size>()
  for k, cell in glass.cells {
    if (cell.at - at).length_squared() <= reach * reach { found.push(k) }
  }

  found
}

// The nearest cell that a branch can be welded to. That's never a fork, since charge is shared
// fairly between two branches but not among more.
pub fn weld_cell(glass: Glass, at: Vec2, reach: F32) -> Size? {
  cells_near(glass, at, reach)
    .filter(k => arm_count(glass, k) < 3)
    .min_by(k => (glass.cells[k].at - at).length())
}
