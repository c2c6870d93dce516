// Turns tubes into short curved pieces for the GPU to draw. A piece goes from the middle of one
// link to the middle of the next, and bends toward the cell between them, so the pieces join
// smoothly.
import shading { Rgb, Vec2, black, exp, rgb, smoothstep }
import ../rules/gas { Gas, Mix }
import ../rules/glass { Cell, Glass }
import ../rules/glasswork
import ../rules/spark { Spark }
import ../rules/tube { Tube }

// The light at one end of a piece.
pub data Joint { at: Vec2, light: Rgb }

// The half of a link that's nearer to one of its cells.
data Arm { joint: Joint, is_painted: Bool }

// `tint` is the gas's color, lit or not. `thinness` is 0 for a full cell and 1 for a vacuum. A
// piece that `is_tip` has a round end, at a tube's end or in a fork.
pub data Piece {
  start: Joint,
  bend: Vec2,
  end: Joint,
  tint: Rgb,
  thinness: F32,
  is_painted: Bool,
  is_tip: Bool,
}

pub table color_of(kind: Gas) -> Rgb {
  :neon    => rgb(1, 0.055, 0.02)
  :sodium  => rgb(1, 0.42, 0.02)
  :krypton => rgb(0.04, 0.8, 0.16)
  :mercury => rgb(0.03, 0.42, 1)
  :argon   => rgb(0.33, 0.07, 1)
  :helium  => rgb(1, 0.08, 0.42)
}

fn tint_of(mix: Mix) -> Rgb {
  var sum = black
  for kind in Gas.all { sum += color_of(kind) * F32(mix.amount(kind)) }
  sum / F32(max(mix.pressure(), 1))
}

// It's about 1 at 30 milliamps. Ionized gas glimmers even when it carries nothing.
pub fn brightness_of(state: Spark) -> F32 {
  current = F32(state.carried.abs()) / (30 * spark.milliamp)
  1.6 * current / (0.6 + current) * min(current * 2 + 0.2, 1)
    + F32(state.ionization) / spark.most * 0.04
}

pub fn of(tube: Tube) -> List<Piece> {
  glass = tube.glass
  var arms = List.filled(glass.cells.size, List<Arm>())
  for k, link in glass.links {
    (a, b) = (glass.cells[link.a], glass.cells[link.b])
    light = tint_of(a.mix).mix(tint_of(b.mix), 0.5) * brightness_of(tube.sparks[k])
    arm = Arm { joint: Joint { at: a.at.mix(b.at, 0.5), light }, is_painted: a.is_painted or b.is_painted }
    arms[link.a].push(arm)
    arms[link.b].push(arm)
  }

  var pieces = List<Piece>()
  for k, cell in glass.cells { add_pieces(edit pieces, cell, arms[k]) }
  pieces
}

// A line that's being drawn is soft glass, which is orange with heat near the pointer.
pub fn molten(line: [Vec2], kind: Gas) -> List<Piece> {
  var glass = Glass()
  _ = glasswork.lay(edit glass, line, kind)
  var pieces = of(Tube(glass))
  count = pieces.size
  for k, edit piece in pieces {
    piece.start.light = molten_light(count - k)
    piece.end.light = molten_light(count - k - 1)
  }

  pieces
}

fn molten_light(pieces_from_tip: Int) -> Rgb {
  heat = exp(F32(pieces_from_tip) * -0.1)
  rgb(1, 0.12 + heat * 0.25, 0.02) * (0.03 + heat * 0.8)
}

// Two arms make one curve. Anywhere else, each arm runs straight to the cell and has a round end.
fn add_pieces(edit pieces: List<Piece>, cell: Cell, arms: [Arm]) {
  thinness = smoothstep(0.9, 0.1, F32(cell.mix.pressure()) / gas.full)
  tint = tint_of(cell.mix)
  if arms is [first, second] and first.is_painted == second.is_painted {
    (start, end, is_painted) = (first.joint, second.joint, first.is_painted)
    pieces.push(Piece { start, bend: cell.at, end, tint, thinness, is_painted, is_tip: false })
    return
  }

  for arm in arms {
    (start, is_painted) = (arm.joint, arm.is_painted)
    (bend, end) = (start.at.mix(cell.at, 0.5), Joint { ..start, at: cell.at })
    pieces.push(Piece { start, bend, end, tint, thinness, is_painted, is_tip: true })
  }
}

// Painted glass doubles back behind the rest, and dark glass mustn't cover a glow that it forks from.
pub fn Piece.layer(self) -> Int {
  light = @light(0.5)
  if @is_painted { 0 } else if light.r + light.g + light.b < 0.3 { 1 } else { 2 }
}

// `along` runs from 0 at the start to 1 at the end.
pub fn Piece.point(self, along: F32) -> Vec2 {
  @start.at.mix(@bend, along).mix(@bend.mix(@end.at, along), along)
}

pub fn Piece.light(self, along: F32) -> Rgb {
  if @is_painted { black } else { @start.light.mix(@end.light, along) * (1 - @thinness * 0.6) }
}

pub fn Piece.length(self) -> F32 { (@bend - @start.at).length() + (@end.at - @bend).length() }
