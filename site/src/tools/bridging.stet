// Chooses the clips of two tubes that a line has bridged. The first tube is the one where the line
// began. In the tube that they become, the second's cells come after the first's.
import ../rules/tube { Pole, Tube, most_cathodes }
import ./refusal { Refusal }

// The cells that a tube's clips are on.
pub data Clips { anode: Size?, cathodes: List<Size> }

data Clip { pole: Pole, cell: Size }

// `start` is the first tube's cell at the weld, and `stop` is the second's.
pub fn clips_kept(first: Tube, start: Size, second: Tube, stop: Size) -> Clips {
  if first.cathodes.size <= 1 and second.cathodes.size <= 1 {
    far_clips(first, start, second, stop)
  } else {
    all_clips(first, second)
  }
}

// Each tube gives the clip that's farther from the weld, so that the glow runs across the bridge.
// It gives all that it has if the other has none.
fn far_clips(first: Tube, start: Size, second: Tube, stop: Size) -> Clips {
  offset = first.glass.cells.size
  of_first = far_clip(first, start) else return clips_of(second, offset)
  of_second = far_clip(second, stop) else return clips_of(first, 0)

  // They keep their poles if those differ, and otherwise the first tube's is the +.
  if of_first.pole == :cathode and of_second.pole == :anode {
    Clips { anode: of_second.cell + offset, cathodes: [of_first.cell] }
  } else {
    Clips { anode: of_first.cell, cathodes: [of_second.cell + offset] }
  }
}

// A tie goes to the + clip. This is none if both are loose.
fn far_clip(tube: Tube, weld: Size) -> Clip? {
  match (tube.anode, tube.cathodes.first()) {
    (none, none) => none
    (some(cell), none) => Clip { pole: :anode, cell }
    (none, some(cell)) => Clip { pole: :cathode, cell }
    (some(anode), some(cathode)) => if distance(tube, anode, weld) < distance(tube, cathode, weld) {
      Clip { pole: :cathode, cell: cathode }
    } else {
      Clip { pole: :anode, cell: anode }
    }
  }
}

fn distance(tube: Tube, a: Size, b: Size) -> F32 {
  (tube.glass.cells[a].at - tube.glass.cells[b].at).length()
}

// Every − clip stays. The + is the first tube's, or the second's if that one is loose.
fn all_clips(first: Tube, second: Tube) -> Clips {
  if first.cathodes.size + second.cathodes.size > most_cathodes { fail Refusal.too_many_clips }
  of_second = clips_of(second, first.glass.cells.size)
  Clips {
    anode: if first.anode is none { of_second.anode } else { first.anode },
    cathodes: first.cathodes + of_second.cathodes,
  }
}

// A tube's clips, once its cells come after `offset` others.
fn clips_of(tube: Tube, offset: Size) -> Clips {
  Clips {
    anode: tube.anode.map(cell => cell + offset),
    cathodes: tube.cathodes.map(cell => Size(cell + offset)),
  }
}
