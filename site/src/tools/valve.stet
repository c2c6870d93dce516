// A valve lets gas into one tube, or pumps it out, at the cell under the pointer.
import ../rules/charge { whole }
import ../rules/gas { Gas }
import ../rules/glasswork
import ../rules/sign { Sign }
import ./effects
import ./reach { Spot }

pub type Flow = inward(Gas) | outward

// `steps` says how many links each of the tube's cells is from the valve.
pub type Valve { pub readonly spot: Spot, steps: List<Size?>, ticks_open: Size = 0 }

pub fn Valve.new(sign: Sign, spot: Spot) -> Valve {
  Valve { spot, steps: glasswork.steps_from(sign.tubes[spot.tube].glass, spot.cell) }
}

// New gas pushes farther along the tube for as long as the valve is open. The pump's pull halves
// with each link, so it empties one stretch of one branch. Returns whether any gas changed.
pub fn Valve.tick(edit self, edit sign: Sign, flow: Flow) -> ignorable Bool {
  claim effects.is_piped(old @spot.tube, flow, old sign, sign)
  claim result or identical(sign, old sign)

  @ticks_open += 1
  edit tube = sign.tubes[@spot.tube]
  var has_changed = false
  for cell, found in @steps {
    steps = found else continue
    had = tube.glass.cells[cell].mix
    match flow {
      :inward(kind) => if steps <= 2 + @ticks_open / 2 { tube.flush(cell, kind, whole / 10) }
      :outward => if steps < 8 { tube.pump(cell, (whole / 16) >> steps) }
    }

    if tube.glass.cells[cell].mix != had { has_changed = true }
  }

  has_changed
}
