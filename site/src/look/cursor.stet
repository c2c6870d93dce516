// Shows what the tool in hand is doing.
import gpu
import graphics { RenderPass }
import shading { Quad, Rgb, Rgba, Vec2, abs, noise, rgb, smoothstep }
import ../rules/sign
import ../tools/bench { Bench }
import ./lighting { Lighting }

const frost = rgb(0.55, 0.8, 1)

// A patch around the pointer, as wide as the tool's effect.
data Patch { at: Vec2, radius: F32, color: Rgb }

fn patch_of(bench: Bench) -> Patch? {
  at = try bench.pointer
  match bench.grip {
    :touching => Patch { at, radius: sign.finger_reach, color: frost }
    :idle | :carrying(_) => none
  }
}

pub fn draw(edit pass: RenderPass, bench: Bench, lighting: Lighting) {
  shown = patch_of(bench) else return
  pass.draw_quads(
    gpu.Buffer.of([shown]),
    :alpha,
    patch => Quad.square(patch.at, patch.radius + 1),
    (pixel, patch) => patch.color_at(pixel.position_2d(), lighting),
  )
}

// A thin ring, with mist inside it.
fn Patch.color_at(self, at: Vec2, lighting: Lighting) -> Rgba {
  distance = (at - @at).length()
  ring = lighting.coverage(abs(distance - @radius) - 0.1)
  mist = smoothstep(0, @radius, distance).powi(2) * lighting.coverage(distance - @radius)
  @color.with_alpha(max(ring * 0.8, mist * (0.08 + noise(at * 1.6 + lighting.time) * 0.2)))
}
