// What the person has chosen, and what they've done since the last frame.
import shading { Vec2, saturate, vec2 }
import ./rules/gas { Gas }
import ./rules/glasswork { spacing }
import ./rules/tube { Milliamps }
import ./shop/gallery { Design }
import ./tools/bench { Tool }
import ./world { Input, Settings }

pub var is_on = true
pub var limit: Milliamps = 30
pub var tool = Tool.hand
pub var kind = Gas.argon
pub var shows_charge = false

pub live settings = Settings {
  limit: if @is_on { @limit } else { 0 },
  tool: @tool,
  kind: @kind,
  shows_charge: @shows_charge,
}

var inputs: List<Input> = []

// Only the first that's pressed holds the tool, so a second finger can't jerk it away.
type Holder = pointer(Int) | keyboard
var holder: Holder? = none

// Where the tool is in the window. The arrow keys move it on from wherever the pointer left it.
pub var place = vec2(0.5, 0.5)

// Whether the keyboard had it last, so that it needs a crosshair.
pub var is_steered = true

pub fn switch_power() { @is_on = not @is_on }

pub fn switch_view() { @shows_charge = not @shows_charge }

pub fn set_limit(limit: Milliamps) { @limit = limit }

pub fn choose_tool(tool: Tool) { @tool = tool }

// Someone who picks a gas means to use it, so this also picks a tool that does.
pub fn choose_gas(kind: Gas) {
  @kind = kind
  if @tool != :draw { @tool = :fill }
}

pub fn hang(design: Design) {
  (@is_on, @limit) = (true, design.limit)
  @tool = if design == :bare { :draw } else { :hand }
  send(:hang(design))
}

pub fn send(input: Input) { @inputs.push(input) }

pub fn take_inputs() -> List<Input> { replace(edit @inputs, []) }

fn uv_of(event: PointerEvent) -> Vec2 {
  vec2(F32(event.x / max(event.width, 1.0)), F32(event.y / max(event.height, 1.0)))
}

pub fn press(event: PointerEvent) {
  if event.button == 0 { take_hold(:pointer(event.id), uv_of(event)) }
}

pub fn move(event: PointerEvent) { move_to(:pointer(event.id), uv_of(event)) }

pub fn release(event: PointerEvent) { let_go(:pointer(event.id)) }

pub fn leave() {
  if @holder is none { send(:leave) }
}

table direction_of(key: Str) -> Vec2? {
  "ArrowLeft"  => vec2(-1, 0)
  "ArrowRight" => vec2(1, 0)
  "ArrowUp"    => vec2(0, -1)
  "ArrowDown"  => vec2(0, 1)
  else         => none
}

// An arrow moves the tool by a cell, or by five with Shift, and Space holds it down. `in_view` is
// the size of the part of the street that shows.
pub fn steer(event: KeyEvent, in_view: Vec2) {
  if event.ctrl or event.alt or event.meta { return }
  if direction_of(event.key) is some(direction) {
    step = direction * (spacing * (if event.shift { 5 } else { 1 }))
    move_to(:keyboard, (@place + step / in_view).map(saturate))
    event.prevent_default()
  } else if event.key == " " {
    if not event.repeat { take_hold(:keyboard, @place) }
    event.prevent_default()
  }
}

pub fn show_crosshair() {
  if @holder is none { (@place, @is_steered) = (@place.map(saturate), true) }
}

pub fn release_key() { let_go(:keyboard) }

fn take_hold(by: Holder, uv: Vec2) {
  if @holder is not none { return }
  (@holder, @place, @is_steered) = (by, uv, by == :keyboard)
  send(:press(uv))
}

fn move_to(by: Holder, uv: Vec2) {
  if @holder is not none and @holder != by { return }
  (@place, @is_steered) = (uv, by == :keyboard)
  send(:move(uv))
}

fn let_go(by: Holder) {
  if @holder != by { return }
  @holder = none
  send(:release)
}
