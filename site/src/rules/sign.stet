// The whole sign, which is any number of tubes that are sealed from one another.
import shading { Vec2 }
import ./gas { Gas }
import ./glasswork
import ./laws
import ./tube { Milliamps, Tube }

pub const finger_reach: F32 = 4

pub data Sign { tubes: List<Tube> = [] }

// How much of one gas is in all of these tubes.
pub spec fn total_in(tubes: [Tube], kind: Gas) -> Int { tubes.sum(tube => tube.glass.total(kind)) }

// All the charge that has gone into the sign, and all that has come out of it.
pub spec fn Sign.entered(self) -> Int { @tubes.sum(tube => tube.charges.entered) }

pub spec fn Sign.left(self) -> Int { @tubes.sum(tube => tube.charges.left) }

// Whether as much charge has gone in and come out as before.
pub spec fn keeps_books(before: Sign, after: Sign) -> Bool {
  after.entered() == before.entered() and after.left() == before.left()
}

// Moves on by one tick. Each tube has its own supply, and all have the same limit.
pub fn Sign.tick(edit self, limit: Milliamps, finger: Vec2? = none) {
  claim laws.all_obey(old self, self, limit, finger)

  for edit tube in @tubes {
    touched = finger.map(at => glasswork.cells_near(tube.glass, at, finger_reach)) else []
    tube.tick(limit, touched)
  }
}
