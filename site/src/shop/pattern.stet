// A bender works over a paper pattern. Ours are written like SVG's paths, as in
// "M 0,0 L 10,0 Q 15,0 15,5". The glass can't be lifted as a pen can, so each M after the first is
// reached by a straight length that's painted black.
import shading { Vec2, vec2 }
import ../rules/gas { Gas }
import ../rules/glass { Glass }
import ../rules/glasswork { Ends }

// One straight or curved part of a pattern, as a line of points.
pub data Leg { line: List<Vec2>, is_painted: Bool = false }

const points_per_leg = 16

// How far from the end of a branch the glass that it's welded to may be.
const weld_reach: F32 = 3

// Patterns are written in the source, so a mistake in one is a panic.
pub fn read(pattern: Str) -> List<Leg> {
  var legs = List<Leg>(), controls = List<Vec2>(), command = ""
  for word in pattern.words() {
    if word is "M" | "L" | "Q" | "C" {
      command = word
      continue
    }

    controls.push(read_point(word) else panic("a pattern has a bad point"))
    if controls.size == control_count(command) {
      legs.push(Leg { line: curve(controls), is_painted: command == "M" })
      controls.remove_range(0, controls.size - 1)
    }
  }

  legs
}

// This counts the point that the last leg ended at.
table control_count(command: Str) -> Size {
  "C"  => 4
  "Q"  => 3
  else => 2
}

fn read_point(word: Str) -> Vec2? {
  (x, some(y)) = word.cut(',') else return none
  vec2(F32(try x.to_float()), F32(try y.to_float()))
}

// A Bézier curve of any degree.
fn curve(controls: [Vec2]) -> List<Vec2> {
  List.filled_by(points_per_leg + 1, step => {
    var points: List<Vec2> = copy controls
    for last in reverse 1..points.size {
      for k in 0..last {
        points[k] = points[k].mix(points[k + 1], F32(step) / points_per_leg)
      }
    }

    points[0]
  })
}

// Lays legs end to end, as `glasswork.lay` does one.
pub fn lay(
  edit glass: Glass,
  legs: [Leg],
  kind: Gas,
  from: Size? = none,
  to: Size? = none,
) -> Ends {
  require legs.size > 0
  claim glasswork.is_grown(old glass.cells, glass.cells, kind)
  claim glasswork.is_laid(old glass, glass, result)

  var ends: Ends? = none
  for k, leg in legs {
    invariant if ends is some(so_far) {
      glasswork.is_laid(old glass, glass, so_far)
    } else {
      identical(glass, old glass)
    }

    stop = if k == legs.size - 1 { to } else { none }
    laid = glasswork.lay(
      edit glass,
      leg.line,
      kind,
      from: ends?.last else from,
      to: stop,
      is_painted: leg.is_painted,
    )
    ends = Ends { first: ends?.first else laid.first, last: laid.last }
  }

  ends else panic("there's at least one leg")
}

// Lays a branch, and welds each of its ends to any glass that's there.
pub fn lay_branch(edit glass: Glass, legs: [Leg], kind: Gas) -> Ends {
  require legs.size > 0
  claim glasswork.is_grown(old glass.cells, glass.cells, kind)

  from = glasswork.weld_cell(glass, legs[0].line[0], weld_reach)
  to = glasswork.weld_cell(glass, legs[legs.size - 1].line[points_per_leg], weld_reach)
  lay(edit glass, legs, kind, from: from, to: to)
}
