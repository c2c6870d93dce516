// Flash turns a tube's flasher to its next setting. The tube burns on, and starts a new round.
import shading { Vec2 }
import ../rules/flasher
import ../rules/sign { Sign }
import ./reach

// Returns whether there was a tube in reach.
pub fn press(edit sign: Sign, at: Vec2) -> Bool {
  spot = reach.nearest_spot(sign, at) else return false
  edit tube = sign.tubes[spot.tube]
  tube.set_flasher(flasher.next(tube.flasher))
  true
}
