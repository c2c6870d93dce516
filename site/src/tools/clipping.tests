import shading { vec2 }
import ../helpers/signs { clip_places, drag, lit_links, straight_tube, tally, two_tubes }
import ../helpers/worlds { hold_tool, on_line, run_ticks, use_tool, wall_with_line }
import ../rules/meter { millicoulomb }
import ../rules/spark { milliamp }
import ../rules/tube { ticks_per_second }
import ../world { World }

// The upper tube has − clips on these cells, each of which is at x = 20 + 2 * cell.
fn clipped_at(cells: [Size]) -> Sign {
  var sign = two_tubes()
  sign.tubes[0].clip_cathodes(cells)
  sign
}

test "the hand slides one − clip past another, and stops beside it but never on it" {
  for (x, cells) in [(F32(40.3), [10, 11]), (39.7, [9, 10]), (30, [5, 10])] {
    var sign = clipped_at([10, 20])
    drag(edit sign, :hand, [vec2(60, 30), vec2(40, 30), vec2(x, 30)])
    expect sign == clipped_at(cells.map(cell => Size(cell)))
  }
}

test "a − clip that's let go over a row of others stays on the tube" {
  var sign = clipped_at([7, 8, 9, 10, 11, 12, 13, 20])
  drag(edit sign, :hand, [vec2(60, 30), vec2(50, 10), vec2(39.9, 30)])
  expect sign == clipped_at([6, 7, 8, 9, 10, 11, 12, 13])
}

test "a − clip that's let go away from its tube is gone, and only the last hangs loose" {
  var sign = clipped_at([10, 20])
  drag(edit sign, :hand, [vec2(40, 30), vec2(40, 50)])
  expect sign == clipped_at([20]) and not wiring.leads(sign, 0).any(lead => lead.is_loose())

  drag(edit sign, :hand, [vec2(60, 30), vec2(60, 10)])
  [loose] = wiring.leads(sign, 0).filter(lead => lead.is_loose()) else panic("one hangs loose")
  drag(edit sign, :hand, [loose.to, vec2(30, 30)])
  expect sign == clipped_at([5])
}

test "Clip puts a − clip on the nearest cell, takes off one in reach, and does nothing off the glass" {
  presses: List<(Vec2, List<Size>)> = [
    (vec2(40.6, 33), [10, 20]),
    (vec2(54.2, 30), [17, 20]),
    (vec2(20, 30), [0, 20]),
    (vec2(56.2, 30), []),
    (vec2(63, 31), []),
    (vec2(40, 40), [20]),
  ]

  for (at, cells) in presses {
    var sign = two_tubes()
    drag(edit sign, :clip, [at, vec2(30, 30)])
    expect sign == clipped_at(cells)
  }
}

test "a press on a clip takes it off, but one on a tube that passes near it clips that tube" {
  crossed = Sign {
    tubes: [clipped_at([10]).tubes[0], straight_tube(vec2(41, 20), vec2(41, 40), :neon)],
  }

  var on_clip = copy crossed, beside = copy crossed
  drag(edit on_clip, :clip, [vec2(41, 30)])
  expect on_clip.tubes.map(tube => tube.cathodes) == [[], [10]]
  drag(edit beside, :clip, [vec2(41, 32.5)])
  expect beside.tubes.map(tube => tube.cathodes) == [[10], [6, 10]]
}

fn forked_line() -> Sign {
  var world = wall_with_line()
  use_tool(edit world, :draw, [vec2(80, 45), vec2(128, 9)])
  use_tool(edit world, :clip, [vec2(128, 9)])
  expect clip_places(world.sign.tubes[0]) == [vec2(140, 45), vec2(128, 9)]
  world.sign
}

test "two arms with a − clip each take turns at 30 milliamps" {
  var sign = forked_line(), seconds = List<List<Int>>()
  for _ in 0..20 { seconds.push(tally(edit sign, 1).left) }
  for arm in 0..2 {
    expect seconds.any(left => left[arm] > 25 * millicoulomb and left[1 - arm] < 5 * millicoulomb)
  }
}

test "two arms with a − clip each both stay lit at 100 milliamps" {
  var sign = forked_line()
  _ = tally(edit sign, 5, limit: 100)
  for _ in 0..15 {
    expect lit_links(sign.tubes[0]) == 90
    expect [45, 75].all(k => 40 * milliamp <= sign.tubes[0].sparks[k].carried <= 60 * milliamp)
    _ = tally(edit sign, 1, limit: 100)
  }
}

test "the nearest − clip on a line takes all the charge, and the glass beyond it is dark" {
  var sign = wall_with_line(clips: [100, 60]).sign
  expect tally(edit sign, 5).left[1..] == [0, 0] and lit_links(sign.tubes[0]) == 20
}

test "a − clip on the + clip's cell shorts the tube, which lights once that clip is taken off" {
  var world = wall_with_line(clips: [20], ticks: 5 * ticks_per_second)
  expect lit_links(world.sign.tubes[0]) == 0
  expect meter.read(world.sign) == meter.Reading { entered: 150, left: 150, stored: 0 }

  use_tool(edit world, :clip, [vec2(20, 45)])
  run_ticks(edit world, ticks_per_second)
  expect lit_links(world.sign.tubes[0]) == 60
  expect meter.read(world.sign) == meter.Reading { entered: 180, left: 176, stored: 4 }
}

test "a ninth − clip is refused, from Clip or from a bridge, and makes no step of undo" {
  var world = wall_with_line(clips: [35, 50, 65, 80, 95, 110, 125])
  full = copy world.sign
  expect full.tubes[0].cathodes.size == 8
  expect hold_tool(edit world, :clip, [vec2(42, 45)]) fails Refusal.too_many_clips
  world.apply(:release)
  expect world.sign == full and world.edits == 8

  bridge: List<Vec2> = [vec2(72, 45), vec2(72, 70)]
  use_tool(edit world, :draw, [vec2(20, 70), vec2(140, 70)])
  apart = copy world.sign
  expect use_tool(edit world, :draw, bridge) fails Refusal.too_many_clips
  expect world.sign == apart and world.edits == 9

  use_tool(edit world, :clip, [vec2(50, 45)])
  use_tool(edit world, :draw, bridge)
  expect world.sign.tubes.map(tube => tube.cathodes.size) == [8]
  for _ in 0..3 { world.apply(:undo) }
  expect world.sign == full
}

fn loose_leads(world: World) -> Size { world.leads().count(lead => lead.is_loose()) }

test "− clips that come off are gone but for the last, and each is one step of undo" {
  var world = wall_with_line(clips: [100, 60])
  three = copy world.sign
  use_tool(edit world, :clip, [vec2(60, 45)])
  use_tool(edit world, :hand, [vec2(100, 45), vec2(100, 20)])
  expect clip_places(world.sign.tubes[0]) == on_line([140]) and loose_leads(world) == 0

  use_tool(edit world, :clip, [vec2(140, 45)])
  expect world.sign.tubes[0].cathodes.is_empty() and loose_leads(world) == 1
  use_tool(edit world, :clip, [vec2(80, 45)])
  expect clip_places(world.sign.tubes[0]) == on_line([80]) and loose_leads(world) == 0

  for _ in 0..4 { world.apply(:undo) }
  expect world.sign == three and clip_places(three.tubes[0]) == on_line([60, 100, 140])
}

test "a − clip that's carried off the glass follows the pointer until it's let go" {
  var world = wall_with_line(clips: [100])
  hold_tool(edit world, :hand, [vec2(100, 45), vec2(100, 20)])
  expect world.leads().map(lead => lead.to.map(it => it.round()))
    == on_line([20, 140]) + [vec2(100, 20)]
  world.apply(:release)
  expect world.leads().size == 2
}
