// Draws the moths.
import gpu
import graphics { RenderPass }
import shading { Quad, Rgba, Vec2, abs, rgb, sin, smoothstep, vec2 }
import ../moths { Moth }
import ./lighting { Lighting }

const size: F32 = 1.9

// `spread` is 1 when the wings are flat, and less as they fold up.
data Pose { at: Vec2, heading: Vec2, spread: F32 }

pub fn draw(edit pass: RenderPass, swarm: [Moth], lighting: Lighting) {
  poses = swarm.map(moth => Pose {
    at: moth.at,
    heading: (moth.velocity + vec2(0, -12)).normalize() else vec2(0, -1),
    spread: 0.68 + 0.32 * sin(lighting.time * (47 + F32(moth.id) * 3)),
  })

  pass.draw_quads(
    gpu.Buffer.of(poses),
    :alpha,
    pose => Quad.square(pose.at, size * 1.3),
    (pixel, pose) => pose.color_at(pixel.position_2d(), lighting),
  )
}

// x is measured out from the body, and y toward the head.
fn Pose.color_at(self, at: Vec2, lighting: Lighting) -> Rgba {
  offset = (at - @at) / size
  (x, y) = (abs(offset.cross(@heading)), offset.dot(@heading))
  on_wing = vec2(x / @spread, y)
  front = oval(on_wing - vec2(0.52, 0.06 + on_wing.x * 0.15), vec2(0.52, 0.27))
  back = oval(on_wing - vec2(0.3, -0.28), vec2(0.34, 0.28))
  body = oval(vec2(x, y + 0.05), vec2(0.11, 0.45))
  dust = rgb(0.95, 0.85, 0.7) * (0.35 + 0.65 * smoothstep(0.05, 0.5, on_wing.x))
  color = dust * (lighting.on(at) * 0.8 + 0.4) * (0.4 + @spread * 0.6)
  color.min(shading.white).with_alpha(lighting.coverage(min(body, min(front, back)) * size))
}

// Roughly the distance to an ellipse's edge, which is negative inside it.
fn oval(offset: Vec2, radii: Vec2) -> F32 {
  ((offset / radii).length() - 1) * min(radii.x, radii.y)
}
