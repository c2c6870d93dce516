// Finds what a tool is pointing at.
//
// Reach is measured in two ways. The search for cells compares squares, in `glasswork.cells_near`,
// since it tries every cell at each tick of a touch. Everything else compares a length, by the two
// functions below or as Cut does. A square root is rounded, so a place that's a hair past 4 units
// by its square can be just 4 by its length. Both stay, or a press at that edge would change its
// answer.
import shading { Vec2 }
import ../rules/glass { Glass }
import ../rules/glasswork
import ../rules/sign { Sign }
import ../wiring { Electrode }

// How far from the pointer a tool can take hold of something.
pub const grasp: F32 = 4

// A cell of the sign.
pub data Spot { tube: Size, cell: Size }

pub fn Spot.place(self, sign: Sign) -> Vec2 { sign.tubes[@tube].glass.cells[@cell].at }

// Whether a clip is in reach.
pub fn is_clip_near(clip: Vec2, at: Vec2, limit: F32 = grasp) -> Bool {
  (clip - at).length() <= limit
}

// Whether the pointer is still by an open valve, or back at a line's start. Exactly 4 units is too
// far.
pub fn is_close(place: Vec2, at: Vec2) -> Bool { (place - at).length() < grasp }

pub fn nearest_cell(glass: Glass, at: Vec2) -> Size? {
  claim if result is some(k) {
    k < glass.cells.size and glasswork.is_near(glass.cells[k].at, at, grasp)
  }

  claim every cell in glass.cells {
    if glasswork.is_near(cell.at, at, grasp) {
      result is some(k) and (glass.cells[k].at - at).length() <= (cell.at - at).length()
    }
  }

  glasswork.nearest_among(glass, glasswork.cells_near(glass, at, grasp), at)
}

pub fn nearest_spot(sign: Sign, at: Vec2) -> Spot? {
  claim if result is some(spot) {
    spot.is_in_reach(sign, at) and is_nearest(spot.place(sign), sign, at)
  }

  var spots = List<Spot>()
  for k, tube in sign.tubes {
    invariant every spot in spots {
      spot.is_on(sign) and glasswork.is_near(spot.place(sign), at, grasp)
    }

    invariant every done in 0..k {
      if nearest_cell(sign.tubes[done].glass, at) is some(cell) {
        spots.has(Spot { tube: done, cell })
      }
    }

    if nearest_cell(tube.glass, at) is some(cell) { spots.push(Spot { tube: k, cell }) }
  }

  spots.min_by(spot => (spot.place(sign) - at).length())
}

pub fn nearest_electrode(sign: Sign, at: Vec2) -> Electrode? {
  wiring.leads(sign, 0)
    .filter(lead => is_clip_near(lead.to, at))
    .min_by(lead => (lead.to - at).length())
    .map(lead => lead.electrode)
}

pub spec fn Spot.is_on(self, sign: Sign) -> Bool {
  @tube < sign.tubes.size and @cell < sign.tubes[@tube].glass.cells.size
}

pub spec fn Spot.is_in_reach(self, sign: Sign, at: Vec2) -> Bool {
  @is_on(sign) and is_within(@place(sign), at)
}

// Whether two places are within four units, by either way of measuring. Claims use this for cells
// and clips alike. It says 4 and not `grasp`, so that a longer reach would fail the proof.
pub spec fn is_within(place: Vec2, at: Vec2) -> Bool {
  glasswork.is_near(place, at, 4) or (place - at).length() <= 4
}

// Whether no cell that's in reach is nearer to the pointer than this place.
pub spec fn is_nearest(place: Vec2, sign: Sign, at: Vec2) -> Bool {
  every tube in sign.tubes {
    every cell in tube.glass.cells {
      if glasswork.is_near(cell.at, at, grasp) { (place - at).length() <= (cell.at - at).length() }
    }
  }
}
