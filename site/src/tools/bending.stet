// Bending softens the glass around one cell and pulls it. It changes only where the cells are, so
// the tube burns on.
import shading { Vec2, smoothstep }
import ../rules/glass { Link }
import ../rules/glasswork { spacing }
import ../rules/sign { Sign }
import ../stage
import ./effects
import ./reach { Spot }

// A link that's longer than this pulls on its neighbors.
const taut_link = spacing * 1.5

// No pull draws one out past this, or a cut could pass between its cells.
const longest_link = spacing * 1.8

// The arrow keys come back to a hair from where they began, so a pull this short is none.
const slightest_pull: F32 = 0.01

// `rest` is where each cell was when the pull began, and `distances` is how far it is along the
// glass from the one that's held.
pub type Pull { pub readonly spot: Spot, start: Vec2, rest: List<Vec2>, distances: List<F32> }

pub fn Pull.new(sign: Sign, spot: Spot, start: Vec2) -> Pull {
  glass = sign.tubes[spot.tube].glass
  distances = glasswork.steps_from(glass, spot.cell)
    .map(steps => F32(steps else panic("a tube is all in one piece")) * spacing)
  Pull { spot, start, rest: glass.cells.map(cell => cell.at), distances }
}

// A longer pull softens more of the glass, and a very long one carries the whole tube along.
// Returns whether any of it moved.
pub fn Pull.move(self, edit sign: Sign, to: Vec2) -> Bool {
  claim effects.is_bent(@spot.tube, old sign, sign)
  claim result or identical(sign, old sign)

  // Glass can come back to rest only if it was away.
  claim if result and @is_at_rest(sign) { not @is_at_rest(old sign) }

  edit tube = sign.tubes[@spot.tube]
  shift = to - @start
  places = if shift.length() < slightest_pull {
    @rest
  } else {
    @places(shift, tube.glass.links).map(stage.on_wall)
  }

  if places == tube.glass.cells.map(cell => cell.at) { return false }
  for cell, at in places {
    invariant every done in 0..cell { identical(tube.glass.cells[done].at, places[done]) }

    tube.move_cell(cell, at)
  }

  true
}

// Whether every cell is where it was when the pull began.
pub fn Pull.is_at_rest(self, sign: Sign) -> Bool {
  sign.tubes[@spot.tube].glass.cells.map(cell => cell.at) == @rest
}

// Where the cells go. If the soft glass would be drawn out too far, more of it softens.
fn Pull.places(self, shift: Vec2, links: [Link]) -> List<Vec2> {
  var softened = 10 + shift.length() * 1.8
  for _ in 0..16 {
    var places =
      List.filled_by(@rest.size, k => @rest[k] + shift * smoothstep(softened, 0, @distances[k]))
    for _ in 0..40 { tighten(edit places, links) }
    if links.all(link => (places[link.b] - places[link.a]).length() <= longest_link) {
      return places
    }

    softened *= 1.2
  }

  @rest.map(at => at + shift)
}

// Glass stretches only so far, and then drags its neighbors along.
fn tighten(edit places: List<Vec2>, links: [Link]) {
  for link in links {
    span = places[link.b] - places[link.a]
    if span.length() <= taut_link { continue }
    slack = span * ((1 - taut_link / span.length()) / 2)
    places[link.a] += slack
    places[link.b] -= slack
  }
}
