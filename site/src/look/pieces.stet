// Turns tubes into short curved pieces for the GPU to draw. A piece goes from the middle of one
// link to the middle of the next, and bends toward the cell between them, so the pieces join
// smoothly.
import shading { Rgb, Vec2, black, exp, rgb, sign, smoothstep }
import ../rules/gas { Gas }
import ../rules/glass { Cell, Glass }
import ../rules/glasswork
import ../rules/tube { Tube }
import ../tools/limits { most_cells_in_tube }
import ./palette

// The light at one end of a piece.
pub data Joint { at: Vec2, light: Rgb }

// The half of a link that's nearer to one of its cells.
data Arm { joint: Joint, is_painted: Bool, inflow: F32 }

// `tint` is its color, lit or not. `thinness` is 0 for a full cell and 1 for a nearly empty one.
// Beads of charge run from its start to its end if `drift` is 1, and back if it's -1. A piece that
// `is_tip` has a round end, at a tube's end or in a fork.
pub data Piece {
  start: Joint,
  bend: Vec2,
  end: Joint,
  tint: Rgb,
  thinness: F32,
  drift: F32,
  is_painted: Bool,
  is_tip: Bool,
}

// With `shows_charge`, color stands for voltage, and beads run along the current.
pub fn of(tube: Tube, shows_charge: Bool = false) -> List<Piece> {
  cells = tube.glass.cells
  tints = if shows_charge { palette.voltage_tints(tube) } else { palette.gas_tints(tube) }
  var arms = List.filled(cells.size, List<Arm>())
  for k, link in tube.glass.links {
    light = tints[link.a].mix(tints[link.b], 0.5) * palette.brightness_of(tube.sparks[k])
    joint = Joint { at: cells[link.a].at.mix(cells[link.b].at, 0.5), light }
    is_painted = not shows_charge and (cells[link.a].is_painted or cells[link.b].is_painted)
    flow = if shows_charge { sign(F32(tube.sparks[k].carried)) } else { 0 }
    arms[link.a].push(Arm { joint, is_painted, inflow: -flow })
    arms[link.b].push(Arm { joint, is_painted, inflow: flow })
  }

  var pieces = List<Piece>()
  for k, cell in cells { add_pieces(edit pieces, cell, tints[k], arms[k]) }
  pieces
}

// A line that's being drawn is soft glass, which is orange with heat near the pointer. Of one
// that's too long for a tube, only the newest part shows, so that a frame stays quick.
pub fn molten(line: [Vec2], kind: Gas) -> List<Piece> {
  points = glasswork.even_points(line)
  hidden = points.size - most_cells_in_tube
  var glass = Glass()
  _ = glasswork.lay(edit glass, if hidden > 0 { points[hidden..] } else { line }, kind)
  var pieces = of(Tube(glass))
  count = pieces.size
  for k, edit piece in pieces {
    piece.start.light = molten_light(count - k)
    piece.end.light = molten_light(count - k - 1)
  }

  pieces
}

fn molten_light(pieces_from_tip: Int) -> Rgb {
  heat = exp(F32(pieces_from_tip) * -0.1)
  rgb(1, 0.12 + heat * 0.25, 0.02) * (0.03 + heat * 0.8)
}

// Two arms make one curve. Anywhere else, each arm runs straight to the cell and has a round end.
fn add_pieces(edit pieces: List<Piece>, cell: Cell, tint: Rgb, arms: [Arm]) {
  if arms is [first, second] and first.is_painted == second.is_painted {
    pieces.push(Piece { ..tip(cell, tint, first), bend: cell.at, end: second.joint, is_tip: false })
  } else {
    for arm in arms { pieces.push(tip(cell, tint, arm)) }
  }
}

fn tip(cell: Cell, tint: Rgb, arm: Arm) -> Piece {
  Piece {
    start: arm.joint,
    bend: arm.joint.at.mix(cell.at, 0.5),
    end: Joint { at: cell.at, light: arm.joint.light },
    tint,
    thinness: smoothstep(0.95, 0.3, F32(cell.mix.pressure()) / gas.full),
    drift: arm.inflow,
    is_painted: arm.is_painted,
    is_tip: true,
  }
}

// Painted glass doubles back behind the rest, and dark glass mustn't cover a glow that it forks
// from.
pub fn Piece.layer(self) -> Int {
  light = @light(0.5)
  if @is_painted { 0 } else if light.r + light.g + light.b < 0.3 { 1 } else { 2 }
}

// `along` runs from 0 at the start to 1 at the end.
pub fn Piece.point(self, along: F32) -> Vec2 {
  @start.at.mix(@bend, along).mix(@bend.mix(@end.at, along), along)
}

pub fn Piece.light(self, along: F32) -> Rgb {
  if @is_painted { black } else { @start.light.mix(@end.light, along) * (1 - @thinness * 0.6) }
}

pub fn Piece.length(self) -> F32 { (@bend - @start.at).length() + (@end.at - @bend).length() }
