// A honeycomb of glass, which has thousands of routes from one side to the other.
import math { tau }
import shading { Vec2, direction, vec2 }
import ../rules/gas { Gas }
import ../rules/glass { Glass }
import ../rules/glasswork
import ../rules/tube { Tube }

const side: F32 = 8
const across: F32 = side * 1.732

// How many hexagons are in each row.
const rows = [6, 7, 8, 7, 6]

pub fn tube(middle: Vec2) -> Tube {
  var glass = Glass()
  for row, count in rows {
    for column in 0..count {
      offset = vec2((F32(column) - F32(count - 1) / 2) * across, (F32(row) - 2) * side * 1.5)
      add_hexagon(edit glass, middle + offset, gas_at(offset.x))
    }
  }

  glasswork.insist_on_one_piece(glass)
  end = vec2(4 * across, 0)
  cathode = cell_at(glass, middle + end) else panic("the comb has a corner at each end")
  Tube.wired(glass, cell_at(glass, middle - end), [cathode])
}

// The gases start in bands, and blend over a few minutes.
fn gas_at(x: F32) -> Gas {
  if x < -25 { :helium } else if x < 0 { :neon } else { :sodium }
}

fn cell_at(glass: Glass, at: Vec2) -> Size? { glasswork.cells_near(glass, at, 0.5).first() }

fn add_hexagon(edit glass: Glass, center: Vec2, kind: Gas) {
  for k in 0..6 {
    from = center + direction((F32(k) + 0.5) * tau / 6) * side
    to = center + direction((F32(k) + 1.5) * tau / 6) * side
    is_shared = cell_at(glass, from.mix(to, 0.5)) is not none
    if is_shared { continue }
    _ = glasswork.lay(
      edit glass,
      [from, to],
      kind,
      from: cell_at(glass, from),
      to: cell_at(glass, to),
    )
  }
}
