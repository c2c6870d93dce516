import shading { vec2 }
import ../helpers/signs { clip_places, lit_links, place_of, run, tally }
import ../helpers/worlds { bare_wall, hold_tool, on_line, run_ticks, use_tool, wall_with_line }
import ../rules/glasswork
import ../rules/meter { millicoulomb }
import ../rules/tube { Tube, ticks_per_second }
import ../world { World }
import ./bench { Tool }

// It has burned steadily for five seconds, and has just been set to quick.
fn flashing_line() -> World {
  var world = wall_with_line(clips: [100, 60], ticks: 5 * ticks_per_second)
  use_tool(edit world, :flash, [vec2(80, 45)])
  world
}

test "a flashing line lights a third at a time, and then rests" {
  var sign = flashing_line().sign
  for _ in 0..3 {
    for beat in 0..3 {
      second = tally(edit sign, 1)
      expect second.entered == 30 * millicoulomb and lit_links(sign.tubes[0]) == 20 * (beat + 1)
      for clip, left in second.left {
        expect if clip == beat { 26 * millicoulomb <= left <= 31 * millicoulomb } else { left == 0 }
      }
    }

    expect tally(edit sign, 1).entered == 0 and sign.tubes[0].charges.stored.sum() < millicoulomb
  }
}

const tips = [vec2(10, 45), vec2(60, 35), vec2(15, 25), vec2(55, 15)]

// Its branches' tips get their − clips in this order.
fn flashing_tree(order: [Size] = [0, 1, 2, 3]) -> World {
  var world = bare_wall()
  world.settings.kind = :krypton
  use_tool(edit world, :draw, [vec2(35, 85), vec2(35, 10)])
  for k, tip in tips {
    use_tool(edit world, :draw, [vec2(35, 65 - F32(k) * 10), tip])
  }

  for k in order { use_tool(edit world, :clip, [tips[k]]) }
  use_tool(edit world, :flash, [vec2(35, 75)])
  world
}

// In a tube with no loops, a link is on the way if it's as far from the two ends as they're apart.
fn is_lit_up_to(tube: Tube, cell: Size) -> Bool {
  out = glasswork.steps_from(tube.glass, tube.anode else panic("its + is on")).filter_map(it => it)
  back = glasswork.steps_from(tube.glass, cell).filter_map(it => it)
  for k, link in tube.glass.links {
    is_on_way = [link.a, link.b].all(end => out[end] + back[end] == out[cell])
    if is_on_way and not tube.sparks[k].is_lit() { return false }
  }

  true
}

test "a tree's tips take their beats from the bottom up, whichever was clipped first" {
  var sign = flashing_tree(each([0, 1, 2, 3], [3, 2, 1, 0], [2, 0, 3, 1])).sign
  for round in 1..=2 {
    for tip in [vec2(10, 45), vec2(60, 35), vec2(15, 25), vec2(35, 10), vec2(55, 15)] {
      :cathode(cell) = sign.tubes[0].beat() else panic("it's a clip's beat")
      run(edit sign, 1)
      expect place_of(sign.tubes[0], cell) == tip and is_lit_up_to(sign.tubes[0], cell)
    }

    expect tally(edit sign, 1).entered == 0
    expect sign.tubes[0].charges.entered == round * 150 * millicoulomb
  }
}

test "a word flashes slowly beside a tube that burns on, and a third press steadies it" {
  var world = bare_wall()
  world.apply(:spell("OPEN"))
  use_tool(edit world, :draw, [vec2(20, 80), vec2(140, 80)])
  run_ticks(edit world, 5 * ticks_per_second)
  on_word = copy world.sign.tubes[0].glass.cells[10].at
  for _ in 0..2 { use_tool(edit world, :flash, [on_word]) }

  var sign = copy world.sign
  links = sign.tubes[0].sparks.size
  for _ in 0..3 {
    for (entered, lit) in [(120, links), (0, 0)] {
      other = sign.tubes[1].charges.entered
      expect tally(edit sign, 4).entered == entered * millicoulomb
      expect lit_links(sign.tubes[0]) == lit and lit_links(sign.tubes[1]) == 60
      expect sign.tubes[1].charges.entered - other == 120 * millicoulomb
    }
  }

  world.apply(:put_up(sign))
  use_tool(edit world, :flash, [on_word])
  sign = copy world.sign
  for _ in 0..3 {
    expect tally(edit sign, 4).entered == 120 * millicoulomb and lit_links(sign.tubes[0]) == links
  }
}

test "neither Clip nor Flash moves charge or lights gas" {
  var world = flashing_line()
  run_ticks(edit world, 150)
  was = copy world.sign.tubes[0]
  use_tool(edit world, each(Tool.clip, :flash), [vec2(each(40, 60, 120), 45)])
  now = world.sign.tubes[0]
  expect now != was and (now.charges, now.sparks, now.glass) == (was.charges, was.sparks, was.glass)
}

test "a round starts over for a new setting, a change of clips, a cut or a weld, and for no less" {
  work: List<(Tool, List<Vec2>, Size)> = [
    (:flash, [vec2(80, 45)], 0),
    (:clip, [vec2(80, 45)], 0),
    (:clip, [vec2(100, 45)], 0),
    (:hand, [vec2(100, 45), vec2(110, 45)], 0),
    (:hand, [vec2(20, 45), vec2(30, 45)], 0),
    (:cut, [vec2(120, 45)], 0),
    (:draw, [vec2(80, 45), vec2(80, 20)], 0),
    (:draw, [vec2(70, 45), vec2(80, 20), vec2(90, 45)], 0),
    (:hand, [vec2(100, 45)], 150),
    (:hand, [vec2(80, 45)], 150),
    (:bend, [vec2(80, 45), vec2(80, 30)], 150),
    (:fill, [vec2(80, 45)], 150),
    (:pump, [vec2(80, 45)], 150),
    (:cut, [vec2(80, 20), vec2(80, 30)], 150),
    (:draw, [vec2(80, 20), vec2(80, 60)], 150),
  ]

  var burning = flashing_line()
  run_ticks(edit burning, 150)
  for (tool, line, ticks) in work {
    var world = copy burning
    hold_tool(edit world, tool, line)
    if tool is :fill | :pump { world.tick() }
    world.apply(:release)
    if tool is not :fill | :pump { world.tick() }
    expect world.sign.tubes[0].ticks_into_round == ticks + 1
  }
}

test "neither the switch nor the mains' flicker stops the count" {
  var world = flashing_line()
  world.settings.limit = each(0, 30)
  run_ticks(edit world, 20 * ticks_per_second + 7)
  expect world.sign.tubes[0].ticks_into_round == 7
}

test "a + clip that's dragged to the far end turns the beats around" {
  var world = flashing_line()
  use_tool(edit world, :hand, [vec2(20, 45), vec2(130, 45)])
  expect clip_places(world.sign.tubes[0]) == on_line([140, 100, 60])
}

test "a flashing line that's cut and bridged again, from either side, has the round that it had" {
  var world = flashing_line()
  run_ticks(edit world, 150)
  use_tool(edit world, :cut, [vec2(80, 35), vec2(80, 55)])
  [left, right] = copy world.sign.tubes else panic("there are two pieces")
  expect left.anode == 0 and clip_places(left) == on_line([60])
  expect right.anode is none and clip_places(right) == on_line([100, 140])

  var sign = copy world.sign
  for _ in 0..3 { expect tally(edit sign, 2).entered == 30 * millicoulomb }
  expect sign.tubes[1].charges.entered == right.charges.entered and right.flasher == :quick

  run_ticks(edit world, 100)
  reading = meter.read(world.sign)
  use_tool(edit world, :draw, on_line(each([76, 84], [84, 76])))
  [mended] = copy world.sign.tubes else panic("there's one tube")
  expect mended.anode.map(cell => place_of(mended, cell)) == vec2(20, 45)
  expect clip_places(mended) == on_line([60, 100, 140]) and meter.read(world.sign) == reading

  sign = copy world.sign
  for second in 0..8 {
    expect tally(edit sign, 1).entered == (if second % 4 == 3 { 0 } else { 30 * millicoulomb })
  }
}
