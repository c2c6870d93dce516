// Shades the glass, and the glow inside it.
import math { tau }
import shading {
  Quad, Rgb, Rgba, Vec2, cos, exp, gray, mix, noise, saturate, smoothstep, sqrt, vec2,
}
import ./lighting { Lighting }
import ./pieces { Piece }

const radius: F32 = 0.78

// The point of a piece's center line that's nearest to a pixel, and the way from there to the
// pixel.
data Nearest { along: F32, offset: Vec2 }

pub fn quad(piece: Piece) -> Quad {
  arm = max((piece.start.at - piece.bend).length(), (piece.end.at - piece.bend).length())
  Quad.square(piece.bend, arm + radius * 1.5)
}

fn nearest(piece: Piece, at: Vec2) -> Nearest {
  var best = Nearest { along: 0, offset: at - piece.start.at }
  for k in 0..4 {
    (from, to) = (piece.point(F32(k) / 4), piece.point(F32(k + 1) / 4))
    part = saturate((at - from).dot(to - from) / max((to - from).length_squared(), 0.000001))
    offset = at - from.mix(to, part)
    if offset.length_squared() < best.offset.length_squared() {
      best = Nearest { along: (F32(k) + part) / 4, offset }
    }
  }

  best
}

// A piece is cut off square where it meets the next one, so that no pixel is drawn twice.
fn belongs_to_neighbor(piece: Piece, found: Nearest, at: Vec2) -> Bool {
  is_before = found.along < 0.1 and (at - piece.start.at).dot(piece.bend - piece.start.at) < -0.001
  is_after = found.along > 0.9 and (at - piece.end.at).dot(piece.end.at - piece.bend) > 0.001
  is_before or (is_after and not piece.is_tip)
}

// The color is premultiplied, since glass both adds light and hides some of what's behind it.
pub fn color_at(piece: Piece, at: Vec2, lighting: Lighting) -> Rgba? {
  found = nearest(piece, at)
  coverage = lighting.coverage(found.offset.length() - radius)
  if coverage == 0 or belongs_to_neighbor(piece, found, at) { return none }

  across = found.offset / radius
  light = lighting.on(at)
  if piece.is_painted {
    return (light * (0.02 + gleam(across) * 0.06)).with_alpha(0.7) * coverage
  }

  rim = smoothstep(0.55, 1, across.length())
  unlit = piece.tint * ((1 - piece.thinness) * 0.1)
    + (light + gray(0.12)) * (rim * 0.3 + gleam(across) * 0.45)
  (unlit + glow(piece, found, at, lighting.time)).with_alpha(0.6 + rim * 0.3) * coverage
}

// How much of a pixel is covered by a line around the glass, which is over a pixel wide in any
// window.
pub fn edge_at(piece: Piece, at: Vec2, lighting: Lighting) -> F32 {
  found = nearest(piece, at)
  if belongs_to_neighbor(piece, found, at) { return 0 }
  lighting.coverage((found.offset.length() - radius).abs() - max(0.1, lighting.pixel * 0.7))
}

// The street lamp's reflection, which runs along the upper left of the glass.
fn gleam(across: Vec2) -> F32 {
  outward = across.normalize_or_zero()
  facing = saturate(outward.dot(vec2(-0.55, -0.83)))
  exp((across.length() - 0.5).powi(2) * -30) * facing
}

// The column of light shimmers. In thin gas it loses its hot core, and breaks up into beads.
fn glow(piece: Piece, found: Nearest, at: Vec2, time: F32) -> Rgb {
  off_center = found.offset.length_squared() / (radius * radius)
  shimmer = 0.8 + 0.4 * noise(at * 0.45 + vec2(time * 2.3, time * -1.7))
  light = piece.light(found.along) * (shimmer * beads(piece, found.along, time))
  core = exp(off_center * -7) * (1 - piece.thinness)
  light * (sqrt(saturate(1 - off_center)) * 2.2 + core * 3)
    + gray(max(light.r, max(light.g, light.b)).powi(2) * core * 0.9)
}

// There's one bead to a cell, and a tip is half of a cell.
fn beads(piece: Piece, along: F32, time: F32) -> F32 {
  phase = (if piece.is_tip { along / 2 } else { along }) - piece.drift * time * 3
  bead = (0.5 + 0.5 * cos(phase * tau)).powi(3)
  mix(1, 0.04 + bead * 1.3, max(piece.thinness, piece.drift.abs()))
}
