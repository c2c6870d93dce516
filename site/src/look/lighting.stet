// The light that the tubes shed: a wide wash on whatever is near, and a halo in the damp air.
import gpu
import graphics { Fragment, Frame, Texture }
import shading { Camera2d, Quad, Rgb, Vec2, black, exp, rgb, smoothstep, transparent, vec2 }
import ./pieces { Piece }

const wash_reach: F32 = 46
const halo_reach: F32 = 7

// What the night sky and the street lamps give.
pub const ambient = rgb(0.04, 0.045, 0.08)

// `pixel` is the width of one of the screen's pixels, in the wall's units.
pub data Lighting { camera: Camera2d, pixel: F32, time: F32, wash: Texture, halo: Texture }

pub fn Lighting.new(edit frame: Frame, camera: Camera2d, time: F32, pieces: [Piece]) -> Lighting {
  lit = gpu.Buffer.of(pieces.filter(piece => piece.light(0.5) != black))
  wash = shed(edit frame, camera, lit, 0.7, wash_reach, (piece, at) => wash_from(piece, at))
  halo = shed(edit frame, camera, lit, 3.5, halo_reach, (piece, at) => halo_from(piece, at))
  Lighting { camera, pixel: camera.size.y / F32(frame.height), time, wash, halo }
}

// Adds up the light of every piece. It's soft, so a few pixels to the unit are enough.
inline fn shed(
  edit frame: Frame,
  camera: Camera2d,
  lit: gpu.Buffer<Piece>,
  pixels_per_unit: F32,
  reach: F32,
  light_from: pure fn(Piece, Vec2) -> Rgb,
) -> Texture {
  size = camera.size * pixels_per_unit
  (width, height) = (size.x.to_int_clamped(1, 2048), size.y.to_int_clamped(1, 2048))
  frame.render_to_texture(width, height, transparent, (edit pass) => {
    pass.camera = camera
    pass.draw_quads(
      lit,
      :add,
      piece => Quad.square(piece.bend, reach),
      (pixel, piece) => {
        fade = smoothstep(reach, reach * 0.3, (pixel.position_2d() - piece.bend).length())
        (light_from(piece, pixel.position_2d()) * (fade * piece.length())).opaque()
      },
    )
  })
}

fn wash_from(piece: Piece, at: Vec2) -> Rgb {
  spread = 1 + (at - piece.bend).length_squared() / 30
  piece.light(0.5) * (0.12 / spread.pow(1.45))
}

fn halo_from(piece: Piece, at: Vec2) -> Rgb {
  var sum = black
  for k in 0..3 {
    along = (F32(k) + 0.5) / 3
    square = (at - piece.point(along)).length_squared()
    sum += piece.light(along) * (exp(-square * 0.8) * 0.13 + 0.035 / (1 + square * 0.5))
  }

  sum
}

// Unlike `position_2d`, this is exactly the same in every quad that covers the pixel, so two pieces
// agree on whose it is.
pub fn Lighting.place_of(self, pixel: Fragment) -> Vec2 {
  @camera.top_left + vec2(pixel.x, pixel.y) * @pixel
}

pub fn Lighting.uv(self, at: Vec2) -> Vec2 { (at - @camera.top_left) / @camera.size }

pub fn Lighting.on(self, at: Vec2) -> Rgb { @wash.sample(@uv(at)).rgb() + ambient }

// Points toward where the light is brighter. It's short where light comes from all sides.
pub fn Lighting.toward(self, at: Vec2) -> Vec2 {
  (here, right, below) = (@level(at), @level(at + vec2(2, 0)), @level(at + vec2(0, 2)))
  (left, above) = (@level(at - vec2(2, 0)), @level(at - vec2(0, 2)))
  vec2(right - left, below - above) * (2 / here)
}

fn Lighting.level(self, at: Vec2) -> F32 {
  light = @on(at)
  light.r + light.g + light.b
}

// How much of a pixel a shape covers, given how far the pixel is outside its edge.
pub fn Lighting.coverage(self, outside: F32) -> F32 {
  smoothstep(@pixel * 0.7, @pixel * -0.7, outside)
}
