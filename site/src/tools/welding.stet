// Turns a drawn line into glass. It's welded to a tube only where it starts or stops on one, so a
// line that crosses a tube passes over it and stays sealed.
import shading { Vec2, vec2 }
import ../rules/gas { Gas }
import ../rules/glass { Glass }
import ../rules/glasswork { spacing }
import ../rules/sign { Sign }
import ../rules/tube { Pole, Tube }
import ../shop/gallery
import ../shop/lettering
import ../stage
import ./reach { Spot, grasp }

// These keep a frame quick. A tube's cost grows with the square of its length.
pub const most_cells_in_tube = 500
pub const most_cells_in_sign = 1600

const shortest_line = 3 * spacing

pub type Refusal = too_short | tube_too_long | wall_full | no_letters

// Where a line that starts or stops here would be welded. A tube's end is preferred to its side.
pub fn weld_spot(sign: Sign, at: Vec2) -> Spot? {
  reach.nearest_of(sign, at, glass => {
    tips =
      glasswork.cells_near(glass, at, grasp).filter(cell => glasswork.arm_count(glass, cell) == 1)
    tips.min_by(cell => (glass.cells[cell].at - at).length())
      else glasswork.weld_cell(glass, at, grasp)
  })
}

// A tube that's welded is made anew, so it starts dark and has to strike again.
pub fn draw(edit sign: Sign, drawn: [Vec2], kind: Gas) {
  claim if fails { identical(sign, old sign) }

  if glasswork.length_of(drawn) < shortest_line { fail Refusal.too_short }
  (from, to) = (weld_spot(sign, drawn[0]), weld_spot(sign, drawn[drawn.size - 1]))
  line = smooth(drawn, from.map(spot => spot.place(sign)), to.map(spot => spot.place(sign)))
  made = match (from, to) {
    (none, none) => new_tube(line, kind)
    (some(spot), none) => extended(sign.tubes[spot.tube], spot.cell, line, kind)
    (none, some(spot)) => extended(sign.tubes[spot.tube], spot.cell, line.reversed(), kind)
    (some(start), some(stop)) => bridged(sign, start, stop, line, kind)
  }

  var others = List<Tube>()
  for k, tube in sign.tubes {
    if k != from?.tube and k != to?.tube { others.push(tube) }
  }

  check_room(others, made)
  others.push(made)
  sign.tubes = others
}

fn check_room(others: [Tube], made: Tube) {
  size = made.glass.cells.size
  if size > most_cells_in_tube { fail Refusal.tube_too_long }
  if others.sum(tube => tube.glass.cells.size) + size > most_cells_in_sign {
    fail Refusal.wall_full
  }
}

// Takes the tremor out of a line, and pulls its ends onto the cells that they're welded to.
fn smooth(drawn: [Vec2], start: Vec2?, stop: Vec2?) -> List<Vec2> {
  var points = glasswork.even_points(drawn, least_gaps: 2)
  last = points.size - 1
  points[0] = start else points[0]
  points[last] = stop else points[last]
  for _ in 0..2 {
    before = copy points
    for k in 1..last {
      points[k] = before[k].mix(before[k - 1].mix(before[k + 1], 0.5), 0.4)
    }
  }

  points
}

// A line that comes back to its start is a ring, whose two halves are branches.
fn new_tube(line: [Vec2], kind: Gas) -> Tube {
  var glass = Glass()
  half = line.size / 2
  is_ring = (line[line.size - 1] - line[0]).length() < grasp and half > 4
  ends = glasswork.lay(edit glass, if is_ring { line[..=half] } else { line }, kind)
  if is_ring {
    back = line[half..line.size - 1] + [line[0]]
    _ = glasswork.lay(edit glass, back, kind, from: ends.last, to: ends.first)
  }

  Tube.wired(glass, ends.first, ends.last)
}

// An electrode at the end that's being lengthened moves out to the new end.
fn extended(tube: Tube, cell: Size, line: [Vec2], kind: Gas) -> Tube {
  var glass = tube.glass
  is_tip = glasswork.arm_count(glass, cell) == 1
  ends = glasswork.lay(edit glass, line, kind, from: cell)
  var made = Tube(glass)
  for pole in Pole.all {
    was = tube.electrode(pole)
    made.clip(pole, if is_tip and was == cell { ends.last } else { was })
  }

  made
}

// Two tubes that are bridged become one. Each gives it the electrode that's farther from the weld.
fn bridged(sign: Sign, start: Spot, stop: Spot, line: [Vec2], kind: Gas) -> Tube {
  (first, second) = (sign.tubes[start.tube], sign.tubes[stop.tube])
  var glass = first.glass
  if start.tube == stop.tube {
    _ = glasswork.lay(edit glass, line, kind, from: start.cell, to: stop.cell)
    return Tube.wired(glass, first.electrode(:anode), first.electrode(:cathode))
  }

  offset = glass.absorb(second.glass)
  _ = glasswork.lay(edit glass, line, kind, from: start.cell, to: stop.cell + offset)
  cathode = far_electrode(second, stop.cell).map(cell => cell + offset)
  Tube.wired(glass, far_electrode(first, start.cell), cathode)
}

fn far_electrode(tube: Tube, weld: Size) -> Size? {
  cells = tube.glass.cells
  Pole.all
    .filter_map(pole => tube.electrode(pole))
    .max_by(cell => (cells[cell].at - cells[weld].at).length())
}

// Hangs a word in whichever third of the wall has the least glass.
pub fn spell(edit sign: Sign, word: Str, kind: Gas) {
  heights: [F32; 3] = [45, 16, 74]
  y = heights.min_by(
    y => sign.tubes.sum(tube => tube.glass.cells.count(cell => (cell.at.y - y).abs() < 14))
  ) else panic("there are three heights")
  legs = lettering.spell(word, vec2(stage.middle.x, y), 21)
  if legs.is_empty() { fail Refusal.no_letters }
  made = gallery.tube_of(kind, legs)
  check_room(sign.tubes, made)
  sign.tubes.push(made)
}
