// Draws one frame: the light first, then the wall and all that hangs on it, and then the glare.
import browser
import gpu
import graphics { Frame, RenderPass }
import shading { black, exp, transparent }
import ../stage
import ../tools/welding
import ../world { World }
import ./cursor
import ./hardware
import ./lighting { Lighting }
import ./pieces { Piece }
import ./street
import ./tubing
import ./wings

pub fn draw(world: World, canvas: HTMLCanvasElement) {
  var frame = Frame.new(canvas)
  all = all_pieces(world)
  leads = world.leads()
  lighting = Lighting.new(edit frame, world.camera, world.seconds(), all)
  scene = frame.render_to_texture(frame.width, frame.height, transparent, (edit pass) => {
    pass.camera = lighting.camera
    pass.fill(pixel => street.wall(pixel.position_2d(), lighting))
    hardware.draw_behind(edit pass, world.sign, leads, lighting)
    draw_glass(edit pass, all, lighting)
  })

  frame.render_to_screen(black, (edit pass) => {
    pass.camera = lighting.camera
    pass.fill(pixel => {
      at = pixel.position_2d()
      surface = if at.y < stage.ground_y {
        scene.sample(pixel.uv).rgb()
      } else {
        street.pavement(at, scene, lighting)
      }

      air = lighting.halo.sample(pixel.uv).rgb() + lighting.wash.sample(pixel.uv).rgb() * 0.025
      (surface + air).map(expose)
    })

    // These go over the glare, so that they're easy to find.
    hardware.draw_clips(edit pass, world.sign, leads, lighting)
    wings.draw(edit pass, world.swarm, lighting)
    cursor.draw(edit pass, world, lighting)
  })
}

fn all_pieces(world: World) -> List<Piece> {
  var all = world.sign.tubes.flat_map(tube => pieces.of(tube, world.settings.shows_charge))
  if world.bench.grip is :drawing(line, kind) {
    all.append(pieces.molten(welding.path_of(line, world.camera), kind))
  }

  all.sort_by(piece => piece.layer())
  all
}

fn draw_glass(edit pass: RenderPass, all: [Piece], lighting: Lighting) {
  pass.draw_quads(
    gpu.Buffer.of(all),
    :premultiplied,
    piece => tubing.quad(piece),
    (pixel, piece) => tubing.color_at(piece, lighting.place_of(pixel), lighting),
  )
}

// Bright light fades toward white, as it does on film.
fn expose(amount: F32) -> F32 { 1 - exp(-amount) }
