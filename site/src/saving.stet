// What's kept of a sign between visits: its glass, gas, clips and flashers, but not its charge.
import json { Json }
import ./rules/flasher { Flasher }
import ./rules/glass { Cell, Glass, Link }
import ./rules/glasswork
import ./rules/sign { Sign }
import ./rules/tube { Tube, can_be_cathodes }

// Tubes were saved with one cathode and no flasher at first, so the first cathode has its own
// field.
pub data SavedTube {
  cells: List<Cell>,
  links: List<Link>,
  anode: Size?,
  cathode: Size?,
  other_cathodes: List<Size> = [],
  flasher: Flasher = :off,
}

pub SavedTube is Json

pub data SavedSign { tubes: List<SavedTube> = [] }
pub SavedSign is Json

pub fn saved(sign: Sign) -> SavedSign {
  SavedSign {
    tubes: sign.tubes.map(tube => SavedTube {
      cells: tube.glass.cells,
      links: tube.glass.links,
      anode: tube.anode,
      cathode: tube.cathodes.first(),
      other_cathodes: tube.cathodes[min(1, tube.cathodes.size)..],
      flasher: tube.flasher,
    }),
  }
}

// What's saved may have been changed by hand, so this is none unless every tube is in one piece,
// names only cells that it has, and has − clips that a tube could have.
pub fn SavedSign.restored(self) -> Sign? {
  var sign = Sign {}
  for tube in @tubes { sign.tubes.push(try tube.restored()) }
  sign
}

fn SavedTube.restored(self) -> Tube? {
  claim if result is some(tube) { tube.is_new() and identical(tube.glass.cells, @cells) }
  claim if result is some(tube) {
    (tube.anode, tube.flasher, tube.ticks_into_round) == (@anode, @flasher, 0)
      and is_permutation(tube.cathodes, @cathodes())
  }

  count = @cells.size
  if count == 0 or @links.any(link => link.a >= count or link.b >= count) { return none }
  if @anode is some(cell) and cell >= count { return none }
  cathodes = @cathodes()
  if not can_be_cathodes(cathodes, count) { return none }

  var glass = Glass()
  for cell in @cells { _ = glass.add_cell(cell) }
  for link in @links { glass.join(link.a, link.b) }
  if not glasswork.is_in_one_piece(glass) { return none }
  Tube.wired(glass, @anode, cathodes, flasher: @flasher)
}

fn SavedTube.cathodes(self) -> List<Size> {
  if @cathode is some(cell) { [cell] + @other_cathodes } else { @other_cathodes }
}
