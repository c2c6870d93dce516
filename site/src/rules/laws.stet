// What one tick may do to a tube. The tube, the sign and the world each claim these of their own
// tick, so nothing between a tube and the page can get around them.
import shading { Vec2 }
import ./gas { Gas }
import ./glasswork
import ./sign { Sign }
import ./spark
import ./tube { Milliamps, Tube }

// Every tube of the sign obeys the laws, and none comes or goes.
pub spec fn all_obey(before: Sign, after: Sign, limit: Milliamps, finger: Vec2?) -> Bool {
  after.tubes.size == before.tubes.size and every k, tube in after.tubes {
    obeys(before.tubes[k], tube, limit) and strikes_away_from(finger, before.tubes[k], tube)
  }
}

pub spec fn obeys(before: Tube, after: Tube, limit: Milliamps) -> Bool {
  keeps_shape(before, after)
    and keeps_gas(before, after)
    and keeps_limit(before, after, limit)
    and lights_only_past_threshold(before, after)
    and dark_gas_passes_nothing(before, after)
}

// The same cells open into each other, and the electrodes stay where they are.
pub spec fn keeps_shape(before: Tube, after: Tube) -> Bool {
  after.glass.cells.size == before.glass.cells.size
    and after.glass.links == before.glass.links
    and after.electrode(:anode) == before.electrode(:anode)
    and after.electrode(:cathode) == before.electrode(:cathode)
}

// No gas gets in or out, or turns into another.
pub spec fn keeps_gas(before: Tube, after: Tube) -> Bool {
  every kind: Gas { after.glass.total(kind) == before.glass.total(kind) }
}

// The supply keeps to its limit, and charge passes only through an electrode that's clipped on.
pub spec fn keeps_limit(before: Tube, after: Tube, limit: Milliamps) -> Bool {
  entered = after.charges.entered - before.charges.entered
  left = after.charges.left - before.charges.left
  0 <= entered <= limit * spark.milliamp
    and (before.electrode(:anode) is not none or entered == 0)
    and (before.electrode(:cathode) is not none or left == 0)
}

// Whether the voltage across a link is past its gas's threshold.
pub spec fn is_past_threshold(tube: Tube, k: Int) -> Bool {
  require 0 <= k < tube.glass.links.size

  (link, cells) = (tube.glass.links[k], tube.glass.cells)
  across = (tube.charges.stored[link.a] - tube.charges.stored[link.b]).abs()
  across > cells[link.a].mix.threshold() and across > cells[link.b].mix.threshold()
}

// Dark gas lights only when the voltage across it passes its threshold.
pub spec fn lights_only_past_threshold(before: Tube, after: Tube) -> Bool {
  after.sparks.size == before.sparks.size and every k, state in after.sparks {
    if state.is_lit() { before.sparks[k].is_lit() or is_past_threshold(before, k) }
  }
}

// It then always does, unless the finger is on one of that link's two cells.
pub spec fn strikes_away_from(finger: Vec2?, before: Tube, after: Tube) -> Bool {
  after.sparks.size == before.sparks.size and every k, link in before.glass.links {
    is_touched = finger is some(at)
      and (glasswork.is_near(before.glass.cells[link.a].at, at, sign.finger_reach)
        or glasswork.is_near(before.glass.cells[link.b].at, at, sign.finger_reach))
    if is_past_threshold(before, k) and not is_touched { after.sparks[k].is_lit() }
  }
}

// Whether a cell has no electrode, and no lit link.
pub spec fn is_cut_off(tube: Tube, cell: Int) -> Bool {
  tube.electrode(:anode) != cell
    and tube.electrode(:cathode) != cell
    and every k, link in tube.glass.links {
      not tube.sparks[k].is_lit() or (link.a != cell and link.b != cell)
    }
}

// No charge crosses dark gas, so a cell with that on every side keeps just what it had.
pub spec fn dark_gas_passes_nothing(before: Tube, after: Tube) -> Bool {
  (every state in after.sparks { state.is_lit() or state.carried == 0 })
    and every cell, stored in after.charges.stored {
      if is_cut_off(after, cell) { before.charges.stored.get(cell) == stored }
    }
}
