// What the person has chosen, and what they've done since the last frame.
import shading { vec2 }
import ./world { Input }

var inputs: List<Input> = []

// Only the first pointer that's pressed holds the tool, so a second finger can't jerk it away.
var holder: Int? = none

pub fn send(input: Input) { @inputs.push(input) }

pub fn take_inputs() -> List<Input> { replace(edit @inputs, []) }

fn uv_of(event: PointerEvent) -> shading.Vec2 {
  vec2(F32(event.x / max(event.width, 1.0)), F32(event.y / max(event.height, 1.0)))
}

pub fn press(event: PointerEvent) {
  if event.button != 0 or @holder is not none { return }
  @holder = event.id
  send(:press(uv_of(event)))
}

pub fn move(event: PointerEvent) {
  if @holder is none or @holder == event.id { send(:move(uv_of(event))) }
}

pub fn release(event: PointerEvent) {
  if @holder != event.id { return }
  @holder = none
  send(:release)
}

pub fn leave() {
  if @holder is none { send(:leave) }
}
