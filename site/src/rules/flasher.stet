// A flasher gives each of a tube's cathodes a beat in turn, and then rests for one.
import json { Json }
import ./tube { ticks_per_second }

pub table Flasher | beat_ticks: Size {
  off             | 0
  quick           | ticks_per_second
  slow            | 4 * ticks_per_second
}

pub Flasher is Json

// What a press turns it to.
pub table next(flasher: Flasher) -> Flasher {
  :off   => :quick
  :quick => :slow
  :slow  => :off
}

// What two tubes have once they're bridged.
pub fn slower(a: Flasher, b: Flasher) -> Flasher {
  if a.beat_ticks < b.beat_ticks { b } else { a }
}

// What a tube's supply is doing. In a cathode's beat, this has that one's cell.
pub type Beat = steady | cathode(Size) | rest
