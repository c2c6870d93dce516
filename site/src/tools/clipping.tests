import shading { vec2 }
import ./bench { drag, two_tubes }

// The upper tube has − clips on these cells, each of which is at x = 20 + 2 * cell.
fn clipped_at(cells: [Size]) -> Sign {
  var sign = two_tubes()
  sign.tubes[0].clip_cathodes(cells)
  sign
}

test "the hand slides one − clip past another, and stops beside it but never on it" {
  for (x, cells) in [(F32(40.3), [10, 11]), (39.7, [9, 10]), (30, [5, 10])] {
    var sign = clipped_at([10, 20])
    drag(edit sign, :hand, [vec2(60, 30), vec2(40, 30), vec2(x, 30)])
    expect sign == clipped_at(cells.map(cell => Size(cell)))
  }
}

test "a − clip that's let go over a row of others stays on the tube" {
  var sign = clipped_at([7, 8, 9, 10, 11, 12, 13, 20])
  drag(edit sign, :hand, [vec2(60, 30), vec2(50, 10), vec2(39.9, 30)])
  expect sign == clipped_at([6, 7, 8, 9, 10, 11, 12, 13])
}

test "a − clip that's let go away from its tube is gone, and only the last hangs loose" {
  var sign = clipped_at([10, 20])
  drag(edit sign, :hand, [vec2(40, 30), vec2(40, 50)])
  expect sign == clipped_at([20]) and not wiring.leads(sign, 0).any(lead => lead.is_loose())

  drag(edit sign, :hand, [vec2(60, 30), vec2(60, 10)])
  [loose] = wiring.leads(sign, 0).filter(lead => lead.is_loose()) else panic("one hangs loose")
  drag(edit sign, :hand, [loose.to, vec2(30, 30)])
  expect sign == clipped_at([5])
}
