// A few moths, which flutter around glowing glass and move on when the glow does.
import math { tau }
import shading { Vec2, direction, noise, random, vec2 }
import ./rules/sign { Sign }
import ./rules/spark
import ./stage

const moth_count = 6

// A moth looks about this often, and sees the pointer from this far.
const ticks_between_looks = 60
const shyness: F32 = 9

// `lure` is the glow that it's circling, if it has found one.
pub data Moth { id: Int, at: Vec2, velocity: Vec2 = Vec2.zero(), lure: Vec2? = none }

// They fly in from above the wall.
pub fn swarm() -> List<Moth> {
  List.filled_by(moth_count, id => Moth { id, at: vec2(F32(id) * 32, -14 - F32(id % 3) * 16) })
}

pub fn Moth.tick(edit self, sign: Sign, pointer: Vec2?, tick: Size, seconds: F32) {
  if (tick + @id * 10) % ticks_between_looks == 0 { @look(sign, random(tick)) }

  time = F32(tick % 1_000_000) * seconds

  // With no glow to go to, it waits under the rail.
  goal = @lure else vec2(stage.middle.x + F32(@id - 3) * 30, 6)
  toward = (goal - @at).normalize_or_zero()
  flutter = direction(noise(vec2(time * 2.5, F32(@id) * 7)) * 2 * tau + time * 1.5)
  var push = toward * 60 + flutter * 70
  if pointer is some(at) and (@at - at).length() < shyness {
    push += (@at - at).normalize_or_zero() * 300
  }

  @velocity += (push - @velocity * 3) * seconds
  @at += @velocity * seconds
}

// It keeps to its glow while that lasts, unless a whim takes it to another. `chance` is from 0
// to 1.
fn Moth.look(edit self, sign: Sign, chance: F32) {
  glows = glowing_places(sign)
  is_still_lit = @lure is some(lure) and glows.any(at => (at - lure).length() < 1)
  if is_still_lit and chance > 0.06 { return }

  // It's drawn to one of the nearer glows.
  near = glows.sorted_by(at => (at - @at).length_squared())
  @lure = near.get((shading.fract(chance * 97) * F32(near.size) * 0.4).to_int_clamped())
}

fn glowing_places(sign: Sign) -> List<Vec2> {
  var places = List<Vec2>()
  for tube in sign.tubes {
    for k, link in tube.glass.links {
      cell = tube.glass.cells[link.a]
      is_bright = tube.sparks[k].carried.abs() > 8 * spark.milliamp
      if is_bright and not cell.is_painted { places.push(cell.at) }
    }
  }

  places
}
