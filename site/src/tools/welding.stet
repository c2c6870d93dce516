// Turns a drawn line into glass. It's welded to a tube only where it starts or stops on one, so a
// line that crosses a tube passes over it and stays sealed.
import shading { Camera2d, Vec2 }
import ../rules/flasher
import ../rules/gas { Gas }
import ../rules/glass { Glass }
import ../rules/glasswork { spacing }
import ../rules/laws
import ../rules/sign { Sign, keeps_books, left_from, stored_in }
import ../rules/spark { Spark }
import ../rules/tube { Tube }
import ../stage
import ./bridging
import ./limits { most_cells_in_tube }
import ./reach { Spot, grasp }
import ./refusal { Refusal }

const shortest_line = 3 * spacing

// A line that's longer than this is refused before its glass is laid, which would be slow.
const hopeless_line = 2 * F32(most_cells_in_tube) * spacing

// Where a line that starts or stops here would be welded. That's on the tube that has the nearest
// cell, whose end is preferred to its side.
pub fn weld_spot(sign: Sign, at: Vec2) -> Spot? {
  // So a tube that isn't near either end of a line is never welded, even if the line crosses it.
  claim if result is some(spot) {
    spot.is_on(sign) and glasswork.is_near(spot.place(sign), at, grasp)
  }

  // Nor is a tube welded when another's glass is nearer to the pointer.
  claim if result is some(spot) {
    sign.tubes.get(spot.tube) is some(tube)
      and any cell in tube.glass.cells { reach.is_nearest(cell.at, sign, at) }
  }

  tube = try reach.nearest_spot(sign, at)?.tube
  glass = sign.tubes[tube].glass
  tips =
    glasswork.cells_near(glass, at, grasp).filter(cell => glasswork.arm_count(glass, cell) == 1)
  cell = glasswork.nearest_among(glass, tips, at) else try glasswork.weld_cell(glass, at, grasp)
  Spot { tube, cell }
}

// Where a line's start and its stop would be welded. Only a tube's end has room for both, so a loop
// from its side comes back to another cell.
pub fn weld_spots(sign: Sign, line: [Vec2]) -> (Spot?, Spot?) {
  require line.size > 0
  claim result.0 == weld_spot(sign, line[0])
  claim result.1 is none or result.1?.tube == weld_spot(sign, line[line.size - 1])?.tube
  claim if result.1 is some(spot) {
    spot.is_on(sign) and glasswork.is_near(spot.place(sign), line[line.size - 1], grasp)
  }

  stop = line[line.size - 1]
  (from, to) = (weld_spot(sign, line[0]), weld_spot(sign, stop))
  start = from else return (from, to)
  glass = sign.tubes[start.tube].glass
  if to != start or glasswork.arm_count(glass, start.cell) == 1 { return (from, to) }
  beside = glasswork.weld_cell(glass, stop, grasp, taken: start.cell)
  (from, beside.map(cell => Spot { tube: start.tube, cell }))
}

// What drawing a line does. The line and the tubes that it starts and stops on become one tube.
// Every other tube is just as it was, and no charge goes in or comes out.
pub spec fn is_drawn(before: Sign, after: Sign, line: [Vec2], kind: Gas) -> Bool {
  made = after.tubes.last() else return false
  if line.is_empty() { return false }
  (from, to) = weld_spots(before, line)
  (first, second) = (from?.tube, to?.tube)
  is_made_of(made, just(before.tubes, first, second), kind)
    and identical(after.tubes, all_but(before.tubes, first, second) + [made])
    and keeps_books(before, after)
    and after.cut_away == before.cut_away
}

// Each old cell has the gas and the charge that it had, and each old link is as lit and as warm.
// The new glass is dark, empty and full of the gas that was chosen. There's at least one new link.
spec fn is_made_of(made: Tube, welded: [Tube], kind: Gas) -> Bool {
  stored = welded.flat_map(tube => tube.charges.stored)
  sparks = welded.flat_map(tube => tube.sparks)
  glasswork.is_grown(welded.flat_map(tube => tube.glass.cells), made.glass.cells, kind)
    and made.sparks.size > sparks.size
    and made.charges.entered == stored_in(welded)
    and made.charges.left == 0
    and (every k, tube in welded { has_links_of(made, tube, welded[..k]) })
    and (every k, charge in made.charges.stored { charge == (stored.get(k) else 0) })
    and (every k, state in made.sparks { state == (sparks.get(k) else Spark()) })
    and has_clips_of(made, welded)
    and has_flasher_of(made, welded)
}

// It's slow if either was, or else quick if either was, and starts a new round.
spec fn has_flasher_of(made: Tube, welded: [Tube]) -> Bool {
  made.ticks_into_round == 0
    and if any tube in welded { tube.flasher == :slow } {
      made.flasher == :slow
    } else if any tube in welded { tube.flasher == :quick } {
      made.flasher == :quick
    } else {
      made.flasher == :off
    }
}

// A weld within a tube keeps its clips, of which only one at a tube's end may move. A bridge keeps
// every − clip where it was, unless neither tube has more than one. Then a clip is loose only if
// they hadn't two to give.
spec fn has_clips_of(made: Tube, welded: [Tube]) -> Bool {
  match welded {
    [] => made.anode is not none and made.cathodes.size == 1
    [tube] => (made.anode is none) == (tube.anode is none)
      and made.cathodes.size == tube.cathodes.size
      and every cell in tube.cathodes {
        made.cathodes.has(cell) or glasswork.arm_count(tube.glass, cell) == 1
      }
    [first, second, ..] => if first.cathodes.size <= 1 and second.cathodes.size <= 1 {
      made.cathodes.size <= 1 and clip_count(made) == min(clip_count(first) + clip_count(second), 2)
    } else {
      has_all_clips(made, first, second)
    }
  }
}

spec fn has_all_clips(made: Tube, first: Tube, second: Tube) -> Bool {
  offset = first.glass.cells.size
  made.cathodes.size == first.cathodes.size + second.cathodes.size
    and (every cell in first.cathodes { laws.is_cathode(made, cell) })
    and (every cell in second.cathodes { laws.is_cathode(made, cell + offset) })
    and if first.anode is none and second.anode is some(cell) {
      made.anode == cell + offset
    } else {
      made.anode == first.anode
    }
}

// Whether a tube's links are in the same order, between the same cells, after those of others.
spec fn has_links_of(made: Tube, tube: Tube, others: [Tube]) -> Bool {
  (cell_count, link_count) =
    (others.sum(other => other.glass.cells.size), others.sum(other => other.glass.links.size))
  every k, link in tube.glass.links {
    made.glass.links.get(link_count + k) is some(same)
      and same.a == cell_count + link.a
      and same.b == cell_count + link.b
  }
}

spec fn clip_count(tube: Tube) -> Int {
  (if tube.anode is none { 0 } else { 1 }) + tube.cathodes.size
}

spec fn just(tubes: [Tube], first: Size?, second: Size?) -> [Tube] {
  tube_at(tubes, first) + (if second == first { [] } else { tube_at(tubes, second) })
}

spec fn tube_at(tubes: [Tube], index: Size?) -> [Tube] {
  if index is some(k) and k < tubes.size { [tubes[k]] } else { [] }
}

spec fn all_but(tubes: [Tube], first: Size?, second: Size?) -> [Tube] {
  last = tubes.last() else return []
  k = tubes.size - 1
  all_but(tubes[..k], first, second) + (if first == k or second == k { [] } else { [last] })
}

// The way that a line's glass goes. It runs along any edge of the wall or the window that the
// pencil went past, and leaves out slight moves, apart from the last.
pub fn path_of(drawn: [Vec2], view: Camera2d) -> List<Vec2> {
  var path = List<Vec2>()
  for k, pointer in drawn {
    at = stage.on_wall_in(view, pointer)
    stretch = path.last().map(previous => (at - previous).length()) else spacing
    if stretch >= 0.5 or (stretch > 0 and k == drawn.size - 1) { path.push(at) }
  }

  path
}

// `drawn` has the places where the pointer has been. A tube that's welded burns on.
pub fn draw(edit sign: Sign, drawn: [Vec2], kind: Gas, view: Camera2d) {
  claim if fails { identical(sign, old sign) } else { is_drawn(old sign, sign, drawn, kind) }

  path = path_of(drawn, view)
  if glasswork.length_of(path) < shortest_line { fail Refusal.too_short }
  (from, to) = weld_spots(sign, drawn)
  line = smooth(path, from.map(spot => spot.place(sign)), to.map(spot => spot.place(sign)))
  if glasswork.length_of(line) > hopeless_line { fail Refusal.tube_too_long }
  made = match (from, to) {
    (none, none) => new_tube(line, drawn[drawn.size - 1], kind)
    (some(spot), none) => extended(sign.tubes[spot.tube], spot.cell, line, kind)
    (none, some(spot)) => extended(sign.tubes[spot.tube], spot.cell, line.reversed(), kind)
    (some(start), some(stop)) if start.tube == stop.tube =>
      looped(sign.tubes[start.tube], start.cell, stop.cell, line, kind)
    (some(start), some(stop)) =>
      bridged(sign.tubes[start.tube], start.cell, sign.tubes[stop.tube], stop.cell, line, kind)
  }

  var others = List<Tube>(), passed = sign.passed
  for k, tube in sign.tubes {
    invariant passed + left_from(others) == sign.passed + left_from(sign.tubes[..k])
    invariant stored_in(others) + stored_in(just(sign.tubes[..k], from?.tube, to?.tube))
      == stored_in(sign.tubes[..k])
    invariant identical(others, all_but(sign.tubes[..k], from?.tube, to?.tube))

    if k != from?.tube and k != to?.tube { others.push(tube) } else { passed += tube.charges.left }
  }

  limits.check_room(others, made)
  others.push(made)
  (sign.tubes, sign.passed) = (others, passed)
}

// Takes the tremor out of a line, and pulls its ends onto the cells that they're welded to.
fn smooth(drawn: [Vec2], start: Vec2?, stop: Vec2?) -> List<Vec2> {
  var points = glasswork.even_points(drawn, least_gaps: 2)
  last = points.size - 1
  points[0] = start else points[0]
  points[last] = stop else points[last]
  for _ in 0..2 {
    before = copy points
    for k in 1..last {
      points[k] = before[k].mix(before[k - 1].mix(before[k + 1], 0.5), 0.4)
    }
  }

  points
}

// A line is a ring if the pointer has come back to its start. Its two halves are then branches.
fn new_tube(line: [Vec2], pointer: Vec2, kind: Gas) -> Tube {
  claim result.is_new() and is_made_of(result, [], kind)

  var glass = Glass()
  half = line.size / 2
  is_ring = reach.is_close(pointer, line[0]) and half > 4
  ends = glasswork.lay(edit glass, if is_ring { line[..=half] } else { line }, kind)
  if is_ring {
    back = line[half..line.size - 1] + [line[0]]
    _ = glasswork.lay(edit glass, back, kind, from: ends.last, to: ends.first)
  }

  Tube.wired(glass, ends.first, [ends.last])
}

// An electrode at the end that's being lengthened moves out to the new end.
fn extended(tube: Tube, cell: Size, line: [Vec2], kind: Gas) -> Tube {
  claim is_made_of(result, [tube], kind)

  var glass = tube.glass
  tip: Size? = if glasswork.arm_count(glass, cell) == 1 { cell } else { none }
  ends = glasswork.lay(edit glass, line, kind, from: cell)
  anode = tube.anode.map(was => if was == tip { ends.last } else { was })
  cathodes = tube.cathodes.map(was => if was == tip { ends.last } else { was })
  Tube.remade(glass, tube.charges.stored, tube.sparks, anode, cathodes, tube.flasher)
}

// A line from one of a tube's cells to another leaves all of its clips where they are. One that
// has no cells of its own, and joins none that weren't joined, is refused.
fn looped(tube: Tube, start: Size, stop: Size, line: [Vec2], kind: Gas) -> Tube {
  claim if succeeds { is_made_of(result, [tube], kind) }

  var glass = tube.glass
  _ = glasswork.lay(edit glass, line, kind, from: start, to: stop)
  if glass.links.size == tube.glass.links.size { fail Refusal.too_short }
  Tube.remade(glass, tube.charges.stored, tube.sparks, tube.anode, tube.cathodes, tube.flasher)
}

// Two tubes that are bridged become one.
fn bridged(first: Tube, start: Size, second: Tube, stop: Size, line: [Vec2], kind: Gas) -> Tube {
  require start < first.glass.cells.size and stop < second.glass.cells.size
  claim if succeeds { is_made_of(result, [first, second], kind) }

  // This says 8 and not `most_cathodes`, so that a slip in that constant would fail the proof.
  claim fails == (first.cathodes.size + second.cathodes.size > 8)

  var glass = first.glass
  offset = glass.absorb(second.glass)
  spec apart = glass
  ends = glasswork.lay(edit glass, line, kind, from: start, to: stop + offset)
  proof glasswork.bridge_makes_one_piece(apart, offset, glass, ends)

  clips = bridging.clips_kept(first, start, second, stop)
  stored = first.charges.stored + second.charges.stored
  setting = flasher.slower(first.flasher, second.flasher)
  Tube.remade(glass, stored, first.sparks + second.sparks, clips.anode, clips.cathodes, setting)
}
