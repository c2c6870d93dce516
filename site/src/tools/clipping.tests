import shading { vec2 }
import ../helpers/signs { drag, straight_tube, two_tubes }

// The upper tube has − clips on these cells, each of which is at x = 20 + 2 * cell.
fn clipped_at(cells: [Size]) -> Sign {
  var sign = two_tubes()
  sign.tubes[0].clip_cathodes(cells)
  sign
}

test "the hand slides one − clip past another, and stops beside it but never on it" {
  for (x, cells) in [(F32(40.3), [10, 11]), (39.7, [9, 10]), (30, [5, 10])] {
    var sign = clipped_at([10, 20])
    drag(edit sign, :hand, [vec2(60, 30), vec2(40, 30), vec2(x, 30)])
    expect sign == clipped_at(cells.map(cell => Size(cell)))
  }
}

test "a − clip that's let go over a row of others stays on the tube" {
  var sign = clipped_at([7, 8, 9, 10, 11, 12, 13, 20])
  drag(edit sign, :hand, [vec2(60, 30), vec2(50, 10), vec2(39.9, 30)])
  expect sign == clipped_at([6, 7, 8, 9, 10, 11, 12, 13])
}

test "a − clip that's let go away from its tube is gone, and only the last hangs loose" {
  var sign = clipped_at([10, 20])
  drag(edit sign, :hand, [vec2(40, 30), vec2(40, 50)])
  expect sign == clipped_at([20]) and not wiring.leads(sign, 0).any(lead => lead.is_loose())

  drag(edit sign, :hand, [vec2(60, 30), vec2(60, 10)])
  [loose] = wiring.leads(sign, 0).filter(lead => lead.is_loose()) else panic("one hangs loose")
  drag(edit sign, :hand, [loose.to, vec2(30, 30)])
  expect sign == clipped_at([5])
}

test "Clip puts a − clip on the nearest cell, takes off one in reach, and does nothing off the glass" {
  presses: List<(Vec2, List<Size>)> = [
    (vec2(40.6, 33), [10, 20]),
    (vec2(54.2, 30), [17, 20]),
    (vec2(20, 30), [0, 20]),
    (vec2(56.2, 30), []),
    (vec2(63, 31), []),
    (vec2(40, 40), [20]),
  ]

  for (at, cells) in presses {
    var sign = two_tubes()
    drag(edit sign, :clip, [at, vec2(30, 30)])
    expect sign == clipped_at(cells)
  }
}

test "a press on a clip takes it off, but one on a tube that passes near it clips that tube" {
  crossed = Sign {
    tubes: [clipped_at([10]).tubes[0], straight_tube(vec2(41, 20), vec2(41, 40), :neon)],
  }

  var on_clip = copy crossed, beside = copy crossed
  drag(edit on_clip, :clip, [vec2(41, 30)])
  expect on_clip.tubes.map(tube => tube.cathodes) == [[], [10]]
  drag(edit beside, :clip, [vec2(41, 32.5)])
  expect beside.tubes.map(tube => tube.cathodes) == [[10], [6, 10]]
}
