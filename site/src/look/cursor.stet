// Shows what the tool in hand is doing.
import gpu
import graphics { RenderPass }
import shading { Quad, Rgb, Rgba, Vec2, abs, noise, rgb, smoothstep, white }
import ../rules/sign { Sign, finger_reach }
import ../tools/bench { Bench, Tool }
import ../tools/cutting { cut_reach }
import ../tools/reach { Spot }
import ../tools/valve { Flow }
import ../tools/welding
import ../world { World }
import ./lighting { Lighting }
import ./palette
import ./pieces { Piece }
import ./tubing

const frost = rgb(0.55, 0.8, 1)
const flame = rgb(1, 0.6, 0.2)

// A patch around the pointer, as wide as the tool's effect.
data Patch { at: Vec2, radius: F32, color: Rgb }

// `tool` is the one in hand, which shows where it would take hold even before it's pressed.
fn patches(bench: Bench, sign: Sign, tool: Tool) -> List<Patch> {
  at = bench.pointer else return []
  match bench.grip {
    :touching => [Patch { at, radius: finger_reach, color: frost }]
    :carrying(_, _) | :copying(_) => []
    :drawing(line, _) => {
      (from, to) = welding.weld_spots(sign, line)
      weld_marks(sign, [from, to])
    }
    :bending(pull) => [Patch { at: pull.spot.place(sign), radius: 3, color: flame }]
    :cutting => [Patch { at, radius: cut_reach, color: white }]
    :piping(flow, valve) => [
      Patch { at: valve?.spot.place(sign) else at, radius: 3, color: color_of(flow) },
    ]
    :idle => if tool == :draw { weld_marks(sign, [welding.weld_spot(sign, at)]) } else { [] }
  }
}

fn color_of(flow: Flow) -> Rgb {
  if flow is :inward(kind) { palette.color_of(kind) } else { white }
}

fn weld_marks(sign: Sign, spots: [Spot?]) -> List<Patch> {
  spots.filter_map(spot => Patch { at: try spot?.place(sign), radius: 2.2, color: flame })
}

// The glass that a held copy would be, if it were let go now.
fn outlined(world: World) -> List<Piece> {
  :copying(outline) = world.bench.grip else return []
  pieces.of(world.sign.tubes[outline.tube].twin(outline.shift(world.sign, world.camera)))
}

pub fn draw(edit pass: RenderPass, world: World, lighting: Lighting) {
  pass.draw_quads(
    gpu.Buffer.of(outlined(world)),
    :alpha,
    piece => tubing.quad(piece),
    (pixel, piece) => frost.with_alpha(tubing.edge_at(piece, lighting.place_of(pixel), lighting)),
  )
  pass.draw_quads(
    gpu.Buffer.of(patches(world.bench, world.sign, world.settings.tool)),
    :alpha,
    patch => Quad.square(patch.at, patch.radius + 1),
    (pixel, patch) => patch.color_at(pixel.position_2d(), lighting),
  )
}

// A thin ring, with mist inside it.
fn Patch.color_at(self, at: Vec2, lighting: Lighting) -> Rgba {
  distance = (at - @at).length()
  ring = lighting.coverage(abs(distance - @radius) - 0.1)
  mist = smoothstep(0, @radius, distance).powi(2) * lighting.coverage(distance - @radius)
  @color.with_alpha(max(ring * 0.8, mist * (0.08 + noise(at * 1.6 + lighting.time) * 0.2)))
}
