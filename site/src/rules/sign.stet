// The whole sign, which is any number of tubes that are sealed from one another.
import shading { Vec2 }
import ./gas { Gas }
import ./glasswork
import ./laws
import ./tube { Milliamps, Tube }

pub const finger_reach: F32 = 4

// A tube that's cut or welded hands on only the charge that its glass stores, so the sign keeps the
// rest of its books. `passed` is what had come out of such tubes, and `cut_away` is what was in the
// glass that they lost.
pub data Sign { tubes: List<Tube> = [], passed: Int = 0, cut_away: Int = 0 }

// How much of one gas is in all of these tubes.
pub spec fn total_in(tubes: [Tube], kind: Gas) -> Int { tubes.sum(tube => tube.glass.total(kind)) }

pub spec fn left_from(tubes: [Tube]) -> Int { tubes.sum(tube => tube.charges.left) }

pub spec fn stored_in(tubes: [Tube]) -> Int { tubes.sum(tube => tube.charges.stored.sum()) }

// All the charge that has gone into the sign has come out, is stored on the wall or was cut away.
pub spec fn Sign.entered(self) -> Int {
  claim result == @left() + stored_in(@tubes) + @cut_away

  @passed + @cut_away + @tubes.sum(tube => tube.charges.entered)
}

pub spec fn Sign.left(self) -> Int { @passed + left_from(@tubes) }

// Whether the books of the tubes that are gone are as they were.
pub spec fn keeps_past(before: Sign, after: Sign) -> Bool {
  after.passed == before.passed and after.cut_away == before.cut_away
}

// Whether as much charge has gone in and come out as before.
pub spec fn keeps_books(before: Sign, after: Sign) -> Bool {
  after.entered() == before.entered() and after.left() == before.left()
}

// Moves on by one tick. Each tube has its own supply, and all have the same limit.
pub fn Sign.tick(edit self, limit: Milliamps, finger: Vec2? = none) {
  claim laws.all_obey(old self, self, limit, finger)

  for edit tube in @tubes {
    touched = finger.map(at => glasswork.cells_near(tube.glass, at, finger_reach)) else []
    tube.tick(limit, touched)
  }
}
