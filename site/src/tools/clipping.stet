// Moving a tube's clips, and putting − clips on or taking them off. None of that changes what's in
// the glass, so the tube burns on.
import shading { Vec2 }
import ../rules/glasswork
import ../rules/sign { Sign }
import ../rules/tube { Pole, Tube, most_cathodes }
import ../wiring { Electrode }
import ./effects
import ./reach { Spot, grasp }
import ./refusal { Refusal }

// A press this near to a clip is on it, whatever other glass runs under it.
const clip_reach: F32 = 2

// A press with Clip. Returns whether there was a tube in reach, and fails with a `Refusal` if it
// asks for one − clip too many.
pub fn press(edit sign: Sign, at: Vec2) -> Bool {
  spot = target(sign, at) else return false
  toggle(edit sign, spot)
  true
}

// The − clip that a press is on, or else the nearest cell. A press that's on one tube doesn't reach
// across to a neighbor's clip.
pub fn target(sign: Sign, at: Vec2) -> Spot? {
  claim if result is some(spot) { spot.is_in_reach(sign, at) }

  nearest = try reach.nearest_spot(sign, at)
  var clips = List<Spot>()
  for k, tube in sign.tubes {
    limit = if k == nearest.tube { grasp } else { clip_reach }
    for cell in tube.cathodes {
      if reach.is_clip_near(tube.glass.cells[cell].at, at, limit: limit) {
        clips.push(Spot { tube: k, cell })
      }
    }
  }

  clips.min_by(clip => (clip.place(sign) - at).length()) else nearest
}

// Takes off the − clip that's at a cell, or puts one on if there's none.
fn toggle(edit sign: Sign, spot: Spot) {
  require spot.tube < sign.tubes.size and spot.cell < sign.tubes[spot.tube].glass.cells.size
  claim fails == effects.is_ninth_clip(spot, old sign)
  claim if fails { identical(sign, old sign) } else { effects.is_clipped(spot, old sign, sign) }

  edit tube = sign.tubes[spot.tube]
  if tube.cathodes.has(spot.cell) {
    tube.clip_cathodes(tube.cathodes.filter(cell => cell != spot.cell))
  } else if tube.cathodes.size < most_cathodes {
    tube.clip_cathodes(tube.cathodes + [spot.cell])
  } else {
    fail Refusal.too_many_clips
  }
}

// An electrode slides along its own tube while it's carried, and comes off if it's pulled away.
// Returns whether it moved.
pub fn carry(edit sign: Sign, edit held: Electrode, to: Vec2) -> Bool {
  // A cathode that's in the hand has left room for itself.
  require held.pole == :anode
    or sign.tubes[held.tube].cathodes.count(cell => cell != held.cell) < most_cathodes
  claim held.tube == old held.tube and held.pole == old held.pole
  claim effects.is_rewired(held.tube, old sign, sign) and (result or identical(sign, old sign))
  claim if result {
    is_moved(
      held.pole,
      old held.cell,
      held.cell,
      (old sign).tubes[held.tube],
      sign.tubes[held.tube],
    )
  }

  edit tube = sign.tubes[held.tube]
  was = held.cell
  others = if held.pole == :anode { [] } else { tube.cathodes.filter(cell => cell != was) }
  held.cell = free_cell(tube, to, others)
  if held.cell == was { return false }

  match held.pole {
    :anode => tube.clip_anode(held.cell)
    :cathode => tube.clip_cathodes(if held.cell is some(cell) { others + [cell] } else { others })
  }

  true
}

// One clip has gone from one cell to another, or come on or off, and every other is where it was.
spec fn is_moved(pole: Pole, from: Size?, to: Size?, was: Tube, now: Tube) -> Bool {
  match pole {
    :anode => now.anode == to and is_permutation(now.cathodes, was.cathodes)
    :cathode => now.anode == was.anode and every cell: Size {
      now.cathodes.has(cell) == (cell == to or (cell != from and was.cathodes.has(cell)))
    }
  }
}

// The nearest cell that isn't taken, if any of the tube is in reach. That cell needn't be, so a
// clip isn't lost by letting go of it over a row of others.
fn free_cell(tube: Tube, at: Vec2, taken: [Size]) -> Size? {
  claim if result is some(cell) { cell < tube.glass.cells.size and not taken.has(cell) }

  if reach.nearest_cell(tube.glass, at) is none { return none }
  free =
    List<Size>.filled_by(tube.glass.cells.size, cell => cell).filter(cell => not taken.has(cell))
  glasswork.nearest_among(tube.glass, free, at)
}
