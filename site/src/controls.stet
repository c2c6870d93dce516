// What the person has chosen, and what they've done since the last frame.
import shading { vec2 }
import ./rules/gas { Gas }
import ./rules/tube { Milliamps }
import ./shop/gallery { Design }
import ./tools/bench { Tool }
import ./world { Input, Settings }

pub var is_on = true
pub var limit: Milliamps = 30
pub var tool = Tool.hand
pub var kind = Gas.argon
pub var shows_charge = false

pub live settings = Settings {
  limit: if @is_on { @limit } else { 0 },
  tool: @tool,
  kind: @kind,
  shows_charge: @shows_charge,
}

var inputs: List<Input> = []

// Only the first pointer that's pressed holds the tool, so a second finger can't jerk it away.
var holder: Int? = none

pub fn switch_power() { @is_on = not @is_on }

pub fn switch_view() { @shows_charge = not @shows_charge }

pub fn set_limit(limit: Milliamps) { @limit = limit }

pub fn choose_tool(tool: Tool) { @tool = tool }

// Someone who picks a gas means to use it, so this also picks a tool that does.
pub fn choose_gas(kind: Gas) {
  @kind = kind
  if @tool != :draw { @tool = :fill }
}

pub fn hang(design: Design) {
  (@is_on, @limit) = (true, design.limit)
  @tool = if design == :bare { :draw } else { :hand }
  send(:hang(design))
}

pub fn send(input: Input) { @inputs.push(input) }

pub fn take_inputs() -> List<Input> { replace(edit @inputs, []) }

fn uv_of(event: PointerEvent) -> shading.Vec2 {
  vec2(F32(event.x / max(event.width, 1.0)), F32(event.y / max(event.height, 1.0)))
}

pub fn press(event: PointerEvent) {
  if event.button != 0 or @holder is not none { return }
  @holder = event.id
  send(:press(uv_of(event)))
}

pub fn move(event: PointerEvent) {
  if @holder is none or @holder == event.id { send(:move(uv_of(event))) }
}

pub fn release(event: PointerEvent) {
  if @holder != event.id { return }
  @holder = none
  send(:release)
}

pub fn leave() {
  if @holder is none { send(:leave) }
}
