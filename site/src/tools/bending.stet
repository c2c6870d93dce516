// Bending softens the glass around one cell and pulls it. It changes only where the cells are, so
// the tube burns on.
import shading { Vec2, smoothstep }
import ../rules/glass { Link }
import ../rules/glasswork { spacing }
import ../rules/sign { Sign }
import ../stage
import ./effects
import ./reach { Spot }

const longest_link = spacing * 1.5

// `rest` is where each cell was when the pull began, and `distances` is how far it is along the
// glass from the one that's held.
pub type Pull { pub readonly spot: Spot, start: Vec2, rest: List<Vec2>, distances: List<F32> }

pub fn Pull.new(sign: Sign, spot: Spot, start: Vec2) -> Pull {
  glass = sign.tubes[spot.tube].glass
  distances = glasswork.steps_from(glass, spot.cell)
    .map(steps => F32(steps else panic("a tube is all in one piece")) * spacing)
  Pull { spot, start, rest: glass.cells.map(cell => cell.at), distances }
}

// A longer pull softens more of the glass, and a very long one carries the whole tube along.
pub fn Pull.move(self, edit sign: Sign, to: Vec2) {
  claim effects.is_bent(@spot.tube, old sign, sign)

  shift = to - @start
  softened = 10 + shift.length() * 1.8
  var places =
    List.filled_by(@rest.size, k => @rest[k] + shift * smoothstep(softened, 0, @distances[k]))
  edit tube = sign.tubes[@spot.tube]
  for _ in 0..40 { tighten(edit places, tube.glass.links) }
  for cell, at in places { tube.move_cell(cell, stage.on_wall(at)) }
}

// Glass stretches only so far, and then drags its neighbors along.
fn tighten(edit places: List<Vec2>, links: [Link]) {
  for link in links {
    span = places[link.b] - places[link.a]
    if span.length() <= longest_link { continue }
    slack = span * ((1 - longest_link / span.length()) / 2)
    places[link.a] += slack
    places[link.b] -= slack
  }
}
