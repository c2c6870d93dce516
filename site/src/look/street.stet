// The brick wall that the sign hangs on, and the wet pavement that mirrors it.
import graphics { Texture }
import shading { Rgb, Vec2, exp, floor, fract, noise, random, rgb, saturate, smoothstep, vec2 }
import ../stage { ground_y }
import ./lighting { Lighting }

const brick = vec2(9, 3.6)
const mortar = rgb(0.045, 0.045, 0.05)

// A place in the wall's pattern. `inside` is measured from the middle of the brick.
data Brick { seed: Int, inside: Vec2 }

fn brick_at(at: Vec2) -> Brick {
  row = floor(at.y / brick.y)
  across = at.x / brick.x + fract(row / 2)
  seed = row.to_int_clamped(-999, 999) * 2000 + floor(across).to_int_clamped(-999, 999)
  Brick { seed, inside: (vec2(fract(across), fract(at.y / brick.y)) - 0.5) * brick }
}

// How far the surface stands out from the mortar, from 0 to about 1.
fn relief(at: Vec2) -> F32 {
  margin = brick / 2 - brick_at(at).inside.abs()
  chips = noise(at * 1.1) * 0.22
  smoothstep(0.05, 0.4, min(margin.x, margin.y) - chips) * (0.75 + chips + noise(at * 3.7) * 0.14)
}

pub fn wall(at: Vec2, lighting: Lighting) -> Rgb {
  height = relief(at)
  slope = vec2(relief(at + vec2(0.12, 0)) - height, relief(at + vec2(0, 0.12)) - height)
  facing = saturate(0.55 - slope.dot(lighting.toward(at) + vec2(0, -0.25)) * 2.4)
  clay = rgb(0.2, 0.12, 0.11).mix(rgb(0.13, 0.125, 0.14), random(brick_at(at).seed))
  soot = 0.5 + noise(at * vec2(0.11, 0.05)) * 0.5 + random(brick_at(at).seed + 999) * 0.45
  mortar.mix(clay * soot, saturate(height * 1.3)) * lighting.on(at) * (facing * 1.6)
}

// The pavement is seen at a slant, so the whole sign's reflection is squeezed into it. Puddles give
// a clear one, and damp stone smears it.
pub fn pavement(at: Vec2, scene: Texture, lighting: Lighting) -> Rgb {
  depth = at.y - ground_y
  on_ground = vec2(at.x - stage.middle.x, 260) / (1 + depth * 0.03)
  puddle =
    smoothstep(0.42, 0.6, noise(on_ground * vec2(0.035, 0.03)) * 0.8 + noise(on_ground * 0.2) * 0.2)
  grain = noise(on_ground * vec2(1.1, 0.9))
  ripple = noise(vec2(at.x * 0.15, depth * 2.2 - lighting.time * 0.9)) - 0.5
  mirrored = vec2(at.x + ripple * 1.6, ground_y - depth * 3.2)
  var smear = shading.black
  for k in 0..6 {
    drop = (F32(k) - 2.5 + grain) * (2.4 - puddle * 2.1)
    smear += lighting.halo.sample(lighting.uv(mirrored + vec2(0, drop))).rgb() / 6
  }

  clear = scene.sample(lighting.uv(mirrored)).rgb().min(shading.gray(1.5)) * (puddle * 0.08)
  stone = lighting.on(mirrored) * ((0.02 + grain * 0.035) * (1 - puddle * 0.6))
  (stone + smear * (0.12 + puddle * 0.22) + clear)
    * (smoothstep(0, 1.5, depth) * exp(depth * -0.02))
}
