// The bench turns presses and drags into work on the sign, by whichever tool is in hand.
import shading { Camera2d, Vec2 }
import ../rules/gas { Gas }
import ../rules/sign { Sign, keeps_books }
import ../stage
import ../wiring { Electrode }
import ./bending { Pull }
import ./clipping
import ./copying { Outline }
import ./cutting
import ./effects
import ./flashing
import ./reach
import ./valve { Flow, Valve }
import ./welding

pub type Tool = hand | draw | bend | cut | fill | pump | clip | flash | copy

// What the pointer is doing while it's held down.
pub type Grip =
  | idle
  | touching
  | carrying(Electrode)
  | drawing(line: List<Vec2>, kind: Gas)
  | bending(Pull)
  | cutting
  | piping(flow: Flow, valve: Valve?)
  | copying(Outline)

// `pointer` is where it really is, in the wall's units, or none if it has left. `has_worked` says
// whether the latest press has changed the sign at any time.
pub type Bench {
  pub readonly pointer: Vec2? = none,
  pub readonly grip: Grip = :idle,
  pub readonly has_worked: Bool = false,
}

pub fn Bench.new() -> Bench { Bench {} }

// This fails with a `Refusal` if it asks for one − clip too many. `view` is what the window shows.
pub fn Bench.press(edit self, edit sign: Sign, at: Vec2, tool: Tool, kind: Gas, view: Camera2d) {
  claim effects.is_grip_of(@grip, tool, kind) and effects.is_traced(:idle, @grip, at)
  claim fails or effects.is_in_reach(@grip, old sign, at)
  claim fails
    == (tool == :clip
      and clipping.target(old sign, at) is some(spot)
      and effects.is_ninth_clip(spot, old sign))
  claim if fails { not @has_worked } else { effects.is_pressed(tool, @grip, old sign, sign, at) }
  claim keeps_books(old sign, sign)
  claim @has_worked or identical(sign, old sign)

  (@pointer, @grip, @has_worked) = (at, :idle, false)
  match tool {
    :hand =>
      @grip = reach.nearest_electrode(sign, at).map(found => Grip.carrying(found)) else :touching
    :draw => @grip = :drawing([at], kind)
    :bend => if reach.nearest_spot(sign, at) is some(spot) {
      @grip = :bending(Pull(sign, spot, stage.on_wall_in(view, at)))
    }
    :cut => @grip = :cutting
    :fill => @grip = :piping(:inward(kind), none)
    :pump => @grip = :piping(:outward, none)
    :clip => @has_worked = clipping.press(edit sign, at)
    :flash => @has_worked = flashing.press(edit sign, at)
    :copy => if reach.nearest_spot(sign, at) is some(spot) {
      @grip = :copying(Outline { tube: spot.tube, from: at, to: at })
    }
  }

  // A press is also the start of a drag, so the scissors cut and the valve opens at once.
  @move(edit sign, at, view)
}

// A tool reaches from the pointer, wherever that is. But a pull stops at the edges of the wall and
// the window, as a line's glass and an outline do.
pub fn Bench.move(edit self, edit sign: Sign, at: Vec2, view: Camera2d) {
  claim effects.is_same_work(old @grip, @grip) and effects.is_traced(old @grip, @grip, at)
  claim @grip is not :piping(_, _) or effects.is_in_reach(@grip, old sign, at)
  claim effects.is_dragged(old @grip, old sign, sign, (old @pointer) else at, at)
  claim keeps_books(old sign, sign)
  claim @has_worked or (not old @has_worked and identical(sign, old sign))

  from = replace(edit @pointer, at) else at
  match edit @grip {
    :idle | :touching => {}
    :carrying(electrode) => if clipping.carry(edit sign, edit electrode, at) { @has_worked = true }
    :drawing(line, _) => line.push(at)
    :bending(pull) => if pull.move(edit sign, stage.on_wall_in(view, at)) { @has_worked = true }
    :cutting => if cutting.cut(edit sign, [from, at]) { @has_worked = true }
    :piping(_, valve) => follow(edit valve, sign, at)
    :copying(outline) => outline.to = at
  }
}

pub fn Bench.tick(edit self, edit sign: Sign) {
  claim effects.is_held(old @grip, old sign, sign)
  claim effects.is_same_work(old @grip, @grip) and identical(@pointer, old @pointer)
  claim old @grip is :piping(_, _) or identical(@grip, old @grip)
  claim @has_worked or (not old @has_worked and identical(sign, old sign))

  if edit @grip is :piping(flow, some(valve)) {
    if valve.tick(edit sign, flow) { @has_worked = true }
  }
}

// This fails with a `Refusal` if a line or a copy can't be made into glass.
pub fn Bench.release(edit self, edit sign: Sign, view: Camera2d) {
  claim if fails {
    identical(sign, old sign)
  } else {
    effects.is_released(old @grip, old sign, sign, view)
  }

  claim if old @grip is :copying(outline) { succeeds == copying.can_hang(old sign, outline, view) }
  claim @grip is :idle
  claim @has_worked or (not old @has_worked and identical(sign, old sign))

  match replace(edit @grip, :idle) {
    :drawing(line, kind) => welding.draw(edit sign, line, kind, view)
    :copying(outline) => copying.hang(edit sign, outline, view)
    else => return
  }

  @has_worked = true
}

// Whether a pull or a carried clip is back where the press found it, so that there's nothing to
// undo. A flashing tube isn't, since moving its clip has started a new round.
pub fn Bench.has_put_back(self, found: Sign, sign: Sign) -> Bool {
  match @grip {
    :bending(pull) => pull.is_at_rest(sign)
    :carrying(held) => {
      (was, now) = (found.tubes[held.tube], sign.tubes[held.tube])
      now.flasher == :off and now.anode == was.anode and now.cathodes == was.cathodes
    }
    :idle | :touching | :drawing(_, _) | :cutting | :piping(_, _) | :copying(_) => false
  }
}

pub fn Bench.leave(edit self) { @pointer = none }

pub fn Bench.finger(self) -> Vec2? {
  if @grip is :touching { @pointer } else { none }
}

// The valve stays put while the pointer is near it, so that an unsteady hand doesn't start it over.
fn follow(edit valve: Valve?, sign: Sign, to: Vec2) {
  if valve is some(open) and (open.spot.place(sign) - to).length() < reach.grasp { return }
  valve = reach.nearest_spot(sign, to).map(spot => Valve(sign, spot))
}
