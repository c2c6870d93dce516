// Everything that moves: the sign, the bench that works on it, and the moths that it draws.
import shading { Camera2d, Vec2 }
import extra/undo { History }
import ./moths { Moth }
import ./rules/gas { Gas }
import ./rules/laws
import ./rules/mains
import ./rules/sign { Sign, keeps_books }
import ./rules/tube { Milliamps, ticks_per_second }
import ./shop/gallery { Design }
import ./stage
import ./tools/bench { Bench, Grip, Tool }
import ./tools/clipping
import ./tools/copying
import ./tools/effects
import ./tools/spelling
import ./wiring { Lead }

// A pointer's place runs from (0, 0) to (1, 1) across the window. `put_up` brings a sign that was
// made in another tab.
pub type Input =
  | press(Vec2)
  | move(Vec2)
  | release
  | leave
  | hang(Design)
  | put_up(Sign)
  | spell(Text)
  | undo
  | redo

pub data Settings {
  limit: Milliamps = 30,
  tool: Tool = :hand,
  kind: Gas = :argon,
  shows_charge: Bool = false,
}

// `aspect` is the window's width over its height. While the pointer is down, `before` is the sign
// as it was at the press. `edits` counts the changes that were made to it here.
pub type World {
  pub readonly sign: Sign,
  pub readonly bench: Bench = Bench(),
  pub readonly swarm: List<Moth> = moths.swarm(),
  pub settings: Settings = Settings {},
  pub readonly camera: Camera2d = stage.camera(1.6),
  pub readonly edits: Size = 0,
  aspect: F32 = 1.6,
  history: History<Sign> = History<Sign>.new(max_steps: 50),
  before: Sign? = none,
  ticks: Size = 0,
}
  claim @before is not none or @bench.grip is :idle

pub fn World.new(take sign: Sign = Design.diner.sign()) -> World {
  var world = World { sign }
  world.frame_sign()
  world
}

pub fn World.resize(edit self, aspect: F32) {
  if replace(edit @aspect, aspect) != aspect { @frame_sign() }
}

// Glass stays in view if it was drawn in a wider window, or pulled past this one's edge. This waits
// for the tool to be let go, or the wall would slide under the pointer.
fn World.frame_sign(edit self) {
  offsets =
    @sign.tubes.flat_map(tube => tube.glass.cells.map(cell => (cell.at.x - stage.middle.x).abs()))
  @camera = stage.camera(@aspect, width: (offsets.max() else 0) * 2 + 4)
}

// The time for shaders. It starts over every hour, since an F32 would lose its fine digits.
pub fn World.seconds(self) -> F32 { F32(@ticks % (3600 * ticks_per_second)) / ticks_per_second }

// The sign once an open valve has done one tick's work.
fn World.after_valve(self) -> Sign {
  claim effects.is_held(@bench.grip, @sign, result)

  var bench = copy @bench, sign = @sign
  bench.tick(edit sign)
  sign
}

pub fn World.tick(edit self) {
  spec before = (old self).after_valve()
  claim laws.all_obey(
    before,
    @sign,
    mains.available(old @settings.limit, @ticks),
    (old @bench).finger(),
  )

  // Whatever the mains do, no supply passes the limit that's set.
  claim every k, tube in @sign.tubes {
    laws.keeps_limit(before.tubes[k], tube, old @settings.limit)
  }

  // Time alone doesn't change the tool that's held, or the line that's been drawn.
  claim old @bench.grip is :piping(_, _) or identical(@bench.grip, old @bench.grip)
  claim effects.is_same_work(old @bench.grip, @bench.grip)

  @ticks += 1
  @bench.tick(edit @sign)
  @sign.tick(mains.available(@settings.limit, @ticks), @bench.finger())
  for edit moth in @swarm {
    moth.tick(@sign, @bench.pointer, @ticks, 1.0 / ticks_per_second)
  }
}

// What ending a grip does. A line or a copy that can't be made is dropped, if something else was
// asked for.
spec fn is_let_go(input: Input, grip: Grip, before: Sign, after: Sign, view: Camera2d) -> Bool {
  may_drop = grip is :drawing(_, _)
    or (grip is :copying(outline) and not copying.can_hang(before, outline, view))
  effects.is_released(grip, before, after, view)
    or (may_drop and input is not :release and identical(after, before))
}

// Where the pointer really is, even if that's off the wall or outside the window. This repeats
// `World.place_of`, so that the proof would fail if that ever gave the tools another place.
spec fn pointed_at(view: Camera2d, uv: Vec2) -> Vec2 { view.top_left + uv * view.size }

// What an input does to the sign, once any grip that it ends has been let go.
spec fn is_obeyed(input: Input, before: World, sign: Sign, after: World) -> Bool {
  grip = after.bench.grip
  match input {
    :press(uv) => {
      at = pointed_at(before.camera, uv)
      effects.is_grip_of(grip, before.settings.tool, before.settings.kind)
        and effects.is_traced(:idle, grip, at)
        and effects.is_in_reach(grip, sign, at)
        and effects.is_pressed(before.settings.tool, grip, sign, after.sign, at)
    }
    :move(uv) => {
      at = pointed_at(before.camera, uv)
      effects.is_same_work(before.bench.grip, grip)
        and effects.is_traced(before.bench.grip, grip, at)
        and (grip is not :piping(_, _) or effects.is_in_reach(grip, sign, at))
        and effects.is_dragged(grip, sign, after.sign, before.bench.pointer else at, at)
    }
    :release => identical(after.sign, sign)
    :leave => identical(grip, before.bench.grip) and identical(after.sign, sign)
    :spell(word) => spelling.is_spelled(sign, after.sign, word, before.settings.kind)

    // These put up a whole sign in place of this one.
    :put_up(other) => identical(after.sign, other)
    :hang(_) | :undo | :redo => grip is :idle
  }
}

// This fails with a `Refusal` if it asks for new glass that can't be made, or for one − clip too
// many.
pub fn World.apply(edit self, input: Input) {
  claim if input is :move(_) | :leave {
    succeeds and is_obeyed(input, old self, old @sign, self)
  } else if succeeds {
    any released: Sign {
      is_let_go(input, old @bench.grip, old @sign, released, old @camera)
        and is_obeyed(input, old self, released, self)
    }
  } else {
    identical(@sign, old @sign)
      or effects.is_released(old @bench.grip, old @sign, @sign, old @camera)
  }

  // A copy is refused just when it's too near or there's no room. There's then nothing to undo or
  // to save.
  claim if input is :release and old @bench.grip is :copying(outline) {
    succeeds == copying.can_hang(old @sign, outline, old @camera)
  }

  claim if input is :release and fails {
    identical(@sign, old @sign) and identical(@history, old @history) and @edits == old @edits
  }

  // Only an input that asks for new glass or a ninth − clip can be refused.
  claim succeeds
    or input is :release | :spell(_)
    or (input is :press(uv)
      and old @settings.tool == :clip
      and clipping.target(@sign, pointed_at(@camera, uv)) is some(spot)
      and effects.is_ninth_clip(spot, @sign))

  // Only time puts charge in or lets it out, unless another sign takes this one's place.
  claim input is :hang(_) | :put_up(_) | :undo | :redo or keeps_books(old @sign, @sign)

  // The tool is let go even if its work is refused.
  claim input is :press(_) | :move(_) | :leave or @bench.grip is :idle

  // A grip names tubes and cells by their indexes, so it ends before anything else changes them.
  if input is not :move(_) | :leave {
    @let_go() catch refusal {
      if input is :release { fail refusal }
    }
  }

  spec released = @sign
  prove keeps_books(old @sign, released)

  match input {
    :press(uv) => {
      @before = @sign
      @bench.press(edit @sign, @place_of(uv), @settings.tool, @settings.kind, @camera)
    }
    :move(uv) => @bench.move(edit @sign, @place_of(uv), @camera)
    :release => {}
    :leave => @bench.leave()
    :hang(design) => @record(replace(edit @sign, design.sign()))
    :put_up(other) => @history.record(replace(edit @sign, other))
    :spell(word) => {
      before = copy @sign
      spelling.spell(edit @sign, word, @settings.kind)
      @record(before)
    }
    :undo => if @history.undo(edit @sign) { @edits += 1 }
    :redo => if @history.redo(edit @sign) { @edits += 1 }
  }

  if input is not :press(_) | :move(_) | :leave { @frame_sign() }
  prove is_obeyed(input, old self, released, self)
}

// All that a press has changed, with its drag and its release, is one step of undo.
fn World.let_go(edit self) {
  before = @before.take() else return
  @bench.release(edit @sign, @camera)
  if @bench.has_changed { @record(before) }
}

fn World.record(edit self, take before: Sign) {
  @history.record(before)
  @edits += 1
}

pub fn World.can_undo(self) -> Bool { @history.can_undo() }

pub fn World.can_redo(self) -> Bool { @history.can_redo() }

// This may be off the wall, and a drag can leave the window too.
fn World.place_of(self, uv: Vec2) -> Vec2 { @camera.top_left + uv * @camera.size }

// A lead that's being carried follows the pointer while it's off the glass.
pub fn World.leads(self) -> List<Lead> {
  var leads = wiring.leads(@sign, @seconds())
  if @bench.grip is :carrying(held, _) and held.cell is none and @bench.pointer is some(at) {
    from = wiring.terminal(wiring.supplies(@sign)[held.tube], held.pole)
    leads.retain(lead => lead.electrode != held)
    leads.push(Lead { electrode: held, from, to: at })
  }

  leads
}
