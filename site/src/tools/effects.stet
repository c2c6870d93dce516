// All that each tool may do to the sign. The bench and the world claim these.
import shading { Camera2d, Vec2 }
import ../rules/gas { Gas }
import ../rules/glasswork
import ../rules/laws
import ../rules/sign { Sign, keeps_past }
import ../rules/tube { Tube }
import ../wiring
import ./bench { Grip, Tool }
import ./clipping
import ./copying
import ./cutting
import ./reach { Spot }
import ./valve { Flow }
import ./welding

// A press takes up the work of the tool that's in hand, with the gas that was chosen.
pub spec fn is_grip_of(grip: Grip, tool: Tool, kind: Gas) -> Bool {
  match tool {
    :hand => grip is :touching | :carrying(_, _)
    :draw => grip is :drawing(_, held) and held == kind
    :bend => grip is :idle | :bending(_)
    :cut => grip is :cutting
    :fill => grip is :piping(flow, _) and flow == :inward(kind)
    :pump => grip is :piping(:outward, _)
    :clip | :flash => grip is :idle
    :copy => grip is :idle | :copying(_)
  }
}

// A drag keeps to that tool and that gas.
pub spec fn is_same_work(before: Grip, after: Grip) -> Bool {
  match before {
    :drawing(_, kind) => after is :drawing(_, held) and held == kind
    :piping(flow, _) => after is :piping(held, _) and held == flow
    :carrying(was, origin) => after is :carrying(held, same)
      and (held.tube, held.pole, same) == (was.tube, was.pole, origin)
    :copying(was) => after is :copying(held) and held.tube == was.tube
    else => identical(after, before)
  }
}

// A line starts where the pencil is pressed, and has every place that it's dragged to. So it's
// welded by where it was pressed and let go. An outline is dragged from the press to the pointer.
pub spec fn is_traced(before: Grip, after: Grip, at: Vec2) -> Bool {
  if after is :copying(outline) {
    from = if before is :copying(was) { was.from } else { at }
    return identical(outline.from, from) and identical(outline.to, at)
  }

  :drawing(line, _) = after else return true
  :drawing(earlier, _) = before else return every point in line { identical(point, at) }
  identical(line, earlier + [at])
}

// Whatever a press has taken hold of is within reach of the pointer. A valve stays so as it moves.
pub spec fn is_in_reach(grip: Grip, sign: Sign, at: Vec2) -> Bool {
  opaque
  match grip {
    :carrying(held, origin) => any lead in wiring.leads(sign, 0) {
      lead.electrode.tube == held.tube
        and lead.electrode.pole == held.pole
        and lead.electrode.cell == origin
        and reach.is_within(lead.to, at)
    }
    :bending(pull) => pull.spot.is_in_reach(sign, at)
    :piping(_, some(valve)) => valve.spot.is_in_reach(sign, at)
    :copying(outline) => sign.tubes.get(outline.tube) is some(tube)
      and any cell in tube.glass.cells { reach.is_within(cell.at, at) }
    :idle | :touching | :drawing(_, _) | :cutting | :piping(_, none) => true
  }
}

// What a press does, unless it's refused. `grip` is the one that it takes up.
pub spec fn is_pressed(tool: Tool, grip: Grip, before: Sign, after: Sign, at: Vec2) -> Bool {
  if tool == :clip and clipping.target(before, at) is some(spot) {
    spot.is_in_reach(before, at) and is_clipped(spot, before, after)
  } else if tool == :flash and reach.nearest_spot(before, at) is some(spot) {
    spot.is_in_reach(before, at) and is_flashed(spot.tube, before, after)
  } else {
    is_dragged(grip, before, after, at, at)
  }
}

// What moving the pointer does. Only a cut changes any gas.
pub spec fn is_dragged(grip: Grip, before: Sign, after: Sign, from: Vec2, to: Vec2) -> Bool {
  match grip {
    :cutting => cutting.is_cut(before, after, glasswork.even_points([from, to]))
    :carrying(electrode, _) => is_rewired(electrode.tube, before, after)
    :bending(pull) => is_bent(pull.spot.tube, before, after)
    :idle | :touching | :drawing(_, _) | :piping(_, _) | :copying(_) => identical(after, before)
  }
}

// Whether a pull, or a clip of a tube that doesn't flash, is back where the press found it.
pub spec fn is_taken_back(grip: Grip, sign: Sign) -> Bool {
  match grip {
    :bending(pull) => pull.is_at_rest(sign)
    :carrying(held, origin) => held.cell == origin and sign.tubes.get(held.tube)?.flasher == :off
    :idle | :touching | :drawing(_, _) | :cutting | :piping(_, _) | :copying(_) => false
  }
}

// What holding it down does in a tick.
pub spec fn is_held(grip: Grip, before: Sign, after: Sign) -> Bool {
  if grip is :piping(flow, some(valve)) {
    is_piped(valve.spot.tube, flow, before, after)
  } else {
    identical(after, before)
  }
}

// What letting go does, unless it's refused.
pub spec fn is_released(grip: Grip, before: Sign, after: Sign, view: Camera2d) -> Bool {
  match grip {
    :drawing(line, kind) => welding.is_drawn(before, after, line, kind)
    :copying(outline) => copying.is_copied(before, after, outline, view)
    else => identical(after, before)
  }
}

pub spec fn is_bent(index: Size, before: Sign, after: Sign) -> Bool {
  spares_all_but(index, before, after)
    and laws.keeps_shape(before.tubes[index], after.tubes[index])
    and keeps_contents(before.tubes[index], after.tubes[index])
    and after.tubes[index].ticks_into_round == before.tubes[index].ticks_into_round
}

// Nothing changes but one tube's clips, and if they do, it starts a new round.
pub spec fn is_rewired(index: Size, before: Sign, after: Sign) -> Bool {
  if not spares_all_but(index, before, after) { return false }
  (was, now) = (before.tubes[index], after.tubes[index])
  identical(now.glass, was.glass)
    and keeps_charge(was, now)
    and now.flasher == was.flasher
    and (now.ticks_into_round == 0 or identical(now, was))
}

// One cell gains a − clip or loses it, and every other clip stays where it is.
pub spec fn is_clipped(spot: Spot, before: Sign, after: Sign) -> Bool {
  if not is_rewired(spot.tube, before, after) { return false }
  (was, now) = (before.tubes[spot.tube], after.tubes[spot.tube])
  now.anode == was.anode and every cell: Size {
    now.cathodes.has(cell) == (was.cathodes.has(cell) != (cell == spot.cell))
  }
}

// This says 8 and not `most_cathodes`, so that a slip in that constant would fail the proof.
pub spec fn is_ninth_clip(spot: Spot, sign: Sign) -> Bool {
  sign.tubes.get(spot.tube) is some(tube)
    and tube.cathodes.size == 8
    and not tube.cathodes.has(spot.cell)
}

// One tube's flasher goes on to its next setting and starts a new round, and nothing else changes.
spec fn is_flashed(index: Size, before: Sign, after: Sign) -> Bool {
  if not spares_all_but(index, before, after) { return false }
  (was, now) = (before.tubes[index], after.tubes[index])
  identical(now.glass, was.glass)
    and keeps_charge(was, now)
    and (now.anode, now.cathodes) == (was.anode, was.cathodes)
    and (was.flasher, now.flasher) is (:off, :quick) | (:quick, :slow) | (:slow, :off)
    and now.ticks_into_round == 0
}

// The valve leaves the charge alone. Filling adds no gas but the one that was chosen, and pumping
// adds none.
pub spec fn is_piped(index: Size, flow: Flow, before: Sign, after: Sign) -> Bool {
  spares_all_but(index, before, after)
    and is_tube_piped(flow, before.tubes[index], after.tubes[index])
}

pub spec fn is_tube_piped(flow: Flow, before: Tube, after: Tube) -> Bool {
  laws.keeps_shape(before, after)
    and keeps_charge(before, after)
    and after.ticks_into_round == before.ticks_into_round
    and every k, cell in after.glass.cells {
      every kind: Gas {
        (had, has) = (before.glass.cells[k].mix.amount(kind), cell.mix.amount(kind))
        if flow == :inward(kind) { has >= had } else { has <= had }
      }
    }
}

// No tube comes or goes, and all but one are just as they were.
spec fn spares_all_but(index: Size, before: Sign, after: Sign) -> Bool {
  keeps_past(before, after)
    and index < before.tubes.size == after.tubes.size
    and every k, tube in after.tubes { k == index or identical(tube, before.tubes[k]) }
}

// Each cell has the gas and the charge that it had, and opens into the same others.
pub spec fn keeps_contents(before: Tube, after: Tube) -> Bool {
  after.glass.links == before.glass.links
    and keeps_charge(before, after)
    and every k, cell in after.glass.cells { cell.mix == before.glass.cells[k].mix }
}

spec fn keeps_charge(before: Tube, after: Tube) -> Bool {
  after.charges == before.charges and after.sparks == before.sparks
}
