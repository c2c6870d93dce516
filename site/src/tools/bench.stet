// The bench turns presses and drags into work on the sign, by whichever tool is in hand.
import shading { Camera2d, Vec2 }
import ../rules/gas { Gas }
import ../rules/sign { Sign, keeps_books }
import ../stage
import ../wiring { Electrode }
import ./bending { Pull }
import ./clipping
import ./copying { Outline }
import ./cutting
import ./effects
import ./flashing
import ./reach
import ./valve { Flow, Valve }
import ./welding

pub type Tool = hand | draw | bend | cut | fill | pump | clip | flash | copy

// What the pointer is doing while it's held down. `origin` is the cell that a carried clip was on
// at the press, or none if it was loose.
pub type Grip =
  | idle
  | touching
  | carrying(held: Electrode, origin: Size?)
  | drawing(line: List<Vec2>, kind: Gas)
  | bending(Pull)
  | cutting
  | piping(flow: Flow, valve: Valve?)
  | copying(Outline)

// `pointer` is where it really is, in the wall's units, or none if it has left. `has_changed` says
// whether the latest press has left the sign other than time alone would have, and so has something
// to undo. It turns false again when a pull or a carried clip is taken back.
pub type Bench {
  pub readonly pointer: Vec2? = none,
  pub readonly grip: Grip = :idle,
  pub readonly has_changed: Bool = false,
}

pub fn Bench.new() -> Bench { Bench {} }

// This fails with a `Refusal` if it asks for one − clip too many. `view` is what the window shows.
pub fn Bench.press(edit self, edit sign: Sign, at: Vec2, tool: Tool, kind: Gas, view: Camera2d) {
  claim effects.is_grip_of(@grip, tool, kind) and effects.is_traced(:idle, @grip, at)
  claim fails or effects.is_in_reach(@grip, old sign, at)
  claim fails
    == (tool == :clip
      and clipping.target(old sign, at) is some(spot)
      and effects.is_ninth_clip(spot, old sign))
  claim if fails { not @has_changed } else { effects.is_pressed(tool, @grip, old sign, sign, at) }
  claim keeps_books(old sign, sign)
  claim @has_changed or identical(sign, old sign)

  (@pointer, @grip, @has_changed) = (at, :idle, false)
  match tool {
    :hand => if reach.nearest_electrode(sign, at) is some(found) {
      @grip = :carrying(found, found.cell)
    } else {
      @grip = :touching
    }
    :draw => @grip = :drawing([at], kind)
    :bend => if reach.nearest_spot(sign, at) is some(spot) {
      @grip = :bending(Pull(sign, spot, stage.on_wall_in(view, at)))
    }
    :cut => @grip = :cutting
    :fill => @grip = :piping(:inward(kind), none)
    :pump => @grip = :piping(:outward, none)
    :clip => @has_changed = clipping.press(edit sign, at)
    :flash => @has_changed = flashing.press(edit sign, at)
    :copy => if reach.nearest_spot(sign, at) is some(spot) {
      @grip = :copying(Outline { tube: spot.tube, from: at, to: at })
    }
  }

  // A press is also the start of a drag, so the scissors cut and the valve opens at once.
  @move(edit sign, at, view)
}

// A tool reaches from the pointer, wherever that is. But a pull stops at the edges of the wall and
// the window, as a line's glass and an outline do.
pub fn Bench.move(edit self, edit sign: Sign, at: Vec2, view: Camera2d) {
  claim effects.is_same_work(old @grip, @grip) and effects.is_traced(old @grip, @grip, at)
  claim @grip is not :piping(_, _) or effects.is_in_reach(@grip, old sign, at)
  claim effects.is_dragged(old @grip, old sign, sign, (old @pointer) else at, at)
  claim keeps_books(old sign, sign)

  // No change is forgotten, unless it has been taken back.
  claim @has_changed
    or effects.is_taken_back(@grip, sign)
    or (not old @has_changed and identical(sign, old sign))

  from = replace(edit @pointer, at) else at
  match edit @grip {
    :idle | :touching => {}
    :carrying(held, origin) => if clipping.carry(edit sign, edit held, at) {
      // A flashing tube has started a new round, which putting its clip back doesn't undo.
      @has_changed = held.cell != origin or sign.tubes[held.tube].flasher != :off
    }
    :drawing(line, _) => line.push(at)
    :bending(pull) => if pull.move(edit sign, stage.on_wall_in(view, at)) {
      @has_changed = not pull.is_at_rest(sign)
    }
    :cutting => if cutting.cut(edit sign, [from, at]) { @has_changed = true }
    :piping(_, valve) => follow(edit valve, sign, at)
    :copying(outline) => outline.to = at
  }
}

pub fn Bench.tick(edit self, edit sign: Sign) {
  claim effects.is_held(old @grip, old sign, sign)
  claim effects.is_same_work(old @grip, @grip) and identical(@pointer, old @pointer)
  claim old @grip is :piping(_, _) or identical(@grip, old @grip)
  claim @has_changed or (not old @has_changed and identical(sign, old sign))

  if edit @grip is :piping(flow, some(valve)) {
    if valve.tick(edit sign, flow) { @has_changed = true }
  }
}

// This fails with a `Refusal` if a line or a copy can't be made into glass.
pub fn Bench.release(edit self, edit sign: Sign, view: Camera2d) {
  claim if fails {
    identical(sign, old sign)
  } else {
    effects.is_released(old @grip, old sign, sign, view)
  }

  claim if old @grip is :copying(outline) { succeeds == copying.can_hang(old sign, outline, view) }
  claim @grip is :idle
  claim @has_changed or (not old @has_changed and identical(sign, old sign))

  match replace(edit @grip, :idle) {
    :drawing(line, kind) => welding.draw(edit sign, line, kind, view)
    :copying(outline) => copying.hang(edit sign, outline, view)
    else => return
  }

  @has_changed = true
}

pub fn Bench.leave(edit self) { @pointer = none }

pub fn Bench.finger(self) -> Vec2? {
  if @grip is :touching { @pointer } else { none }
}

// The valve stays put while the pointer is near it, so that an unsteady hand doesn't start it over.
fn follow(edit valve: Valve?, sign: Sign, to: Vec2) {
  if valve is some(open) and reach.is_close(open.spot.place(sign), to) { return }
  valve = reach.nearest_spot(sign, to).map(spot => Valve(sign, spot))
}
