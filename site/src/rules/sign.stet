// The whole sign, which is any number of tubes that are sealed from one another.
import shading { Vec2 }
import ./gas { Gas }
import ./glasswork
import ./tube { Milliamps, Tube }

pub const finger_reach: F32 = 4

pub data Sign { tubes: List<Tube> = [] }

// Moves on by one tick. Each tube has its own supply, and all have the same limit.
pub fn Sign.tick(edit self, limit: Milliamps, finger: Vec2? = none) {
  // Sealed tubes never mix their gases: each keeps just as much of every gas as it had.
  claim @tubes.size == old @tubes.size
  claim every k in 0..@tubes.size {
    every kind: Gas {
      @tubes[k].glass.total(kind) == (old @tubes)[k].glass.total(kind)
    }
  }

  for edit tube in @tubes {
    touched = finger.map(at => glasswork.cells_near(tube.glass, at, finger_reach)) else []
    tube.tick(limit, touched)
  }
}
