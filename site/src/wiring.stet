// Where each tube's supply sits on the rail, and where its leads run.
import shading { Vec2, sin, vec2 }
import ./rules/sign { Sign }
import ./rules/tube { Pole, Tube }
import ./stage { rail_y }

const slot_count = 16
const slot_width: F32 = 10
const loose_length: F32 = 4

// An electrode, named by its tube's index and the cell that it's on, which is none if it's loose.
pub data Electrode { tube: Size, pole: Pole, cell: Size? }

// A cable from a terminal of a supply to its electrode.
pub data Lead { electrode: Electrode, from: Vec2, to: Vec2 }

pub fn Lead.is_loose(self) -> Bool { @electrode.cell is none }

// Each tube in turn takes the emptiest slot that's nearest to it.
pub fn supplies(sign: Sign) -> List<Vec2> {
  var taken = [0; slot_count], places = List<Vec2>()
  for tube in sign.tubes {
    cells = tube.glass.cells
    middle = cells.sum(cell => cell.at.x) / F32(max(cells.size, 1))
    var best = 0
    for slot in 1..slot_count {
      (distance, best_distance) = ((slot_x(slot) - middle).abs(), (slot_x(best) - middle).abs())
      if (taken[slot], distance) < (taken[best], best_distance) { best = slot }
    }

    taken[best] += 1
    places.push(vec2(slot_x(best), rail_y))
  }

  places
}

fn slot_x(slot: Int) -> F32 { (F32(slot) + 0.5) * slot_width }

// Where the cables of one pole leave a supply.
pub fn terminal(supply: Vec2, pole: Pole) -> Vec2 {
  supply + vec2(if pole == :anode { -2.4 } else { 2.4 }, 1.8)
}

// A lead that isn't clipped to the glass swings a little below its supply.
pub fn leads(sign: Sign, time: F32) -> List<Lead> {
  var found = List<Lead>()
  for k, supply in supplies(sign) {
    for electrode in electrodes(sign.tubes[k], k) {
      from = terminal(supply, electrode.pole)
      hanging = from + vec2(sin(time * 1.7 + from.x) * 0.5, loose_length)
      clipped = electrode.cell.map(cell => sign.tubes[k].glass.cells[cell].at)
      found.push(Lead { electrode, from, to: clipped else hanging })
    }
  }

  found
}

fn electrodes(tube: Tube, index: Size) -> List<Electrode> {
  var found: List<Electrode> = [Electrode { tube: index, pole: :anode, cell: tube.anode }]
  for cell in tube.cathodes { found.push(Electrode { tube: index, pole: :cathode, cell }) }
  if tube.cathodes.is_empty() {
    found.push(Electrode { tube: index, pole: :cathode, cell: none })
  }

  found
}

// The cable drops from its supply, and sags more the farther it has to reach across.
pub fn Lead.point(self, along: F32) -> Vec2 {
  sag = vec2(
    @from.x + (@to.x - @from.x) * 0.15,
    max(@from.y, @to.y) + (@to.x - @from.x).abs() * 0.3,
  )
  @from.mix(sag, along).mix(sag.mix(@to, along), along)
}
