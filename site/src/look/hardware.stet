// The rail, the supplies on it, their cables, and the clips that hold those to the glass.
import gpu
import graphics { RenderPass }
import shading {
  Quad, Rgb, Rgba, Vec2, abs, fract, gray, rgb, saturate, smoothstep, step, transparent, vec2,
}
import ../rules/flasher { Flasher }
import ../rules/sign { Sign }
import ../rules/spark
import ../rules/tube { Pole, Tube }
import ../stage { rail_y }
import ../wiring { Lead }
import ./lighting { Lighting }

const supply_half_size = vec2(4.3, 2.1)
const cable_radius: F32 = 0.17
const segments_per_cable = 20
const clip_radius: F32 = 1.55
const halo_radius: F32 = 2.4

// `load` is how much of its meter is lit, from 0 to 1.
data Supply { at: Vec2, load: F32, flasher: Flasher }
data Segment { from: Vec2, to: Vec2, sheath: Rgb }

// In one − clip's beat, the others on its tube are waiting.
data Clip {
  at: Vec2,
  is_anode: Bool,
  enamel: Rgb,
  has_beat: Bool = false,
  is_waiting: Bool = false,
}

// These are the parts that the glass hangs in front of.
pub fn draw_behind(edit pass: RenderPass, sign: Sign, leads: [Lead], lighting: Lighting) {
  pass.draw_quads(
    gpu.Buffer.of([vec2(stage.middle.x, rail_y)]),
    :alpha,
    center => Quad.rectangle(center, vec2(lighting.camera.size.x, 5), 0),
    (pixel, _) => rail(pixel.position_2d(), lighting),
  )
  pass.draw_quads(
    gpu.Buffer.of(leads.flat_map(lead => segments_of(lead))),
    :alpha,
    segment => Quad.stroke(segment.from, segment.to, cable_radius + lighting.pixel),
    (pixel, segment) => segment.color_at(pixel.position_2d(), lighting),
  )

  places = wiring.supplies(sign)
  pass.draw_quads(
    gpu.Buffer.of(List.filled_by(places.size, k => Supply {
      at: places[k],
      load: load_of(sign.tubes[k]),
      flasher: sign.tubes[k].flasher,
    })),
    :alpha,
    supply => Quad.square(supply.at, supply_half_size.x + 1),
    (pixel, supply) => supply.color_at(pixel.position_2d(), lighting),
  )
}

pub fn draw_clips(edit pass: RenderPass, sign: Sign, leads: [Lead], lighting: Lighting) {
  pass.draw_quads(
    gpu.Buffer.of(leads.map(lead => clip_of(lead, sign)).sorted_by(clip => clip.has_beat)),
    :alpha,
    clip => Quad.square(clip.at, halo_radius + 1),
    (pixel, clip) => clip.color_at(pixel.position_2d(), lighting),
  )
}

// The meter reads the current in the links at the anode, on a scale that spreads out small ones.
fn load_of(tube: Tube) -> F32 {
  anode = tube.anode else return 0
  var carried = 0
  for k, link in tube.glass.links {
    if link.a == anode or link.b == anode { carried += tube.sparks[k].carried.abs() }
  }

  saturate(F32(carried) / (100 * spark.milliamp)).sqrt()
}

table enamel_of(pole: Pole) -> Rgb {
  :anode   => rgb(0.8, 0.05, 0.03)
  :cathode => rgb(0.04, 0.2, 0.9)
}

fn clip_of(lead: Lead, sign: Sign) -> Clip {
  pole = lead.electrode.pole
  var clip = Clip { at: lead.to, is_anode: pole == :anode, enamel: enamel_of(pole) }
  if pole == :cathode and sign.tubes[lead.electrode.tube].beat() is :cathode(cell) {
    clip.has_beat = lead.electrode.cell == cell
    clip.is_waiting = not clip.has_beat
  }

  clip
}

// A cable keeps to the shadows unless it's loose, when it shows which supply it comes from.
fn segments_of(lead: Lead) -> List<Segment> {
  sheath = if lead.is_loose() { enamel_of(lead.electrode.pole) * 0.6 } else { gray(0.002) }
  List.filled_by(segments_per_cable, k => Segment {
    from: lead.point(F32(k) / segments_per_cable),
    to: lead.point(F32(k + 1) / segments_per_cable),
    sheath,
  })
}

// A steel bar, whose lower edge catches the sign's light. It casts a shadow upward.
fn rail(at: Vec2, lighting: Lighting) -> Rgba {
  below = at.y - rail_y
  steel = (lighting.on(at) + gray(0.03)) * (0.1 + smoothstep(0.4, 0.9, below) * 0.35)
  coverage = lighting.coverage(abs(below) - 0.9)
  (steel * coverage).with_alpha(max(coverage, smoothstep(2.5, 0.9, abs(below)) * 0.6))
}

fn Segment.color_at(self, at: Vec2, lighting: Lighting) -> Rgba {
  along = saturate((at - @from).dot(@to - @from) / max((@to - @from).length_squared(), 0.000001))
  distance = (at - @from.mix(@to, along)).length()
  (@sheath + lighting.on(at) * 0.02).with_alpha(lighting.coverage(distance - cable_radius) * 0.8)
}

fn Supply.color_at(self, at: Vec2, lighting: Lighting) -> Rgba {
  offset = at - @at
  outside = (offset.abs() - supply_half_size + 0.6).max(Vec2.zero()).length() - 0.6
  bevel = smoothstep(-0.45, -0.1, outside) * (0.3 + offset.y * 0.1)
  casing = (lighting.on(at) + gray(0.06)) * (0.09 + bevel)

  // The meter is a row of eight lamps in a dark window.
  position = offset.x / 6.4 + 0.5
  in_window = lighting.coverage(max(abs(offset.x) - 3.35, abs(offset.y) - 0.85))
  lamp =
    smoothstep(0.42, 0.3, abs(fract(position * 8) - 0.5)) * smoothstep(0.6, 0.45, abs(offset.y))
  is_on = step((position * 8).floor() + 0.5, @load * 8)
  meter = rgb(1, 0.42, 0.06) * (lamp * (0.02 + is_on * 0.9))
  body = casing.mix(meter, in_window).with_alpha(lighting.coverage(outside))
  if outside > 0.3 { @flasher_lamps(offset - vec2(0, -3.3), lighting) } else { body }
}

// Above the supply, a quick flasher has three green dots and a slow one has a long blue dash.
fn Supply.flasher_lamps(self, offset: Vec2, lighting: Lighting) -> Rgba {
  dots = vec2(min(abs(offset.x), abs(abs(offset.x) - 2.6)), offset.y).length()
  dash = vec2(max(abs(offset.x) - 2.6, 0), offset.y).length()
  match @flasher {
    :off => transparent
    :quick => rgb(0.1, 1, 0.2).with_alpha(lighting.coverage(dots - 0.7))
    :slow => rgb(0.15, 0.6, 1).with_alpha(lighting.coverage(dash - 0.7))
  }
}

// A black cap, with a red ring and a plus for the anode, or a blue ring and a minus. It has a white
// halo in its beat, and is dim while it waits for one.
fn Clip.color_at(self, at: Vec2, lighting: Lighting) -> Rgba {
  offset = (at - @at).abs()
  minus = max(offset.x - 0.75, offset.y - 0.17)
  plus = min(minus, max(offset.y - 0.75, offset.x - 0.17))
  mark = lighting.coverage(if @is_anode { plus } else { minus })
  ring = lighting.coverage(clip_radius - 0.3 - offset.length())
  color = (lighting.on(at) * 0.03).mix(@enamel, ring).mix(gray(0.9), mark)
  if @has_beat and offset.length() > clip_radius + 0.3 {
    return gray(1).with_alpha(lighting.coverage(abs(offset.length() - halo_radius) - 0.25))
  }

  (color * (if @is_waiting { 0.3 } else { 1 })).with_alpha(
    lighting.coverage(offset.length() - clip_radius)
  )
}
