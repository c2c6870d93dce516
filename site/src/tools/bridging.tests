import shading { Vec2, vec2 }
import ../helpers/signs { electrode_places, two_tubes, wide_view }
import ../rules/sign { Sign }
import ../wiring
import ./cutting
import ./welding

test "a tube that's bridged to glass with no clips keeps both of its own" (is_from_it: Bool) {
  var sign = two_tubes()
  sign.tubes[1].clip_anode(none)
  sign.tubes[1].clip_cathodes([])
  line: List<Vec2> = [vec2(40, 30), vec2(40, 50)]
  welding.draw(edit sign, if is_from_it { line } else { line.reversed() }, :neon, wide_view)
  expect electrode_places(sign.tubes[0]) == [vec2(20, 30), vec2(60, 30)]
}

test "a cut that's mended from the right has its + and − clips where they were" {
  var sign = Sign { tubes: [two_tubes().tubes[0]] }
  cutting.cut(edit sign, [vec2(40, 30)])
  welding.draw(edit sign, [vec2(44, 30), vec2(36, 30)], :neon, wide_view)
  expect electrode_places(sign.tubes[0]) == [vec2(20, 30), vec2(60, 30)]
}

type Clipped = Size where it <= 20

test "a bridge changes a clip's pole only if both that it keeps had the same one" (
  clips: [Clipped?; 4],
  is_downward: Bool,
) {
  var sign = two_tubes()
  for k, edit tube in sign.tubes {
    tube.clip_anode(clips[2 * k])
    tube.clip_cathodes(if clips[2 * k + 1] is some(cell) { [cell] } else { [] })
  }

  before = wiring.leads(sign, 0).filter(lead => not lead.is_loose())
  line: List<Vec2> = [vec2(30, 30), vec2(30, 50)]
  welding.draw(edit sign, if is_downward { line } else { line.reversed() }, :neon, wide_view)
  after = wiring.leads(sign, 0).filter(lead => not lead.is_loose())
  expect after.all(lead => before.any(was => was.to == lead.to))

  changed = after.count(lead => {
    not before.any(was => was.to == lead.to and was.electrode.pole == lead.electrode.pole)
  })

  expect changed < max(after.size, 1)
}

test "a bridge keeps every − clip if either tube has two, and the + of the tube where it began" {
  (upper, lower) = (vec2(40, 30), vec2(40, 50))
  for (line, loose, plus) in [
    ([upper, lower], Size(1), vec2(20, 30)),
    ([upper, lower], 0, vec2(20, 50)),
    ([upper, lower], 2, vec2(20, 30)),
    ([lower, upper], 2, vec2(20, 50)),
  ] {
    var sign = two_tubes()
    sign.tubes[0].clip_cathodes([5, 20])
    if edit sign.tubes.get(loose) is some(tube) { tube.clip_anode(none) }
    welding.draw(edit sign, line, :neon, wide_view)
    places = electrode_places(sign.tubes[0])
    expect places[0] == plus
    expect places[1..].sorted_by(at => (at.y, at.x)) == [vec2(30, 30), vec2(60, 30), vec2(60, 50)]
  }
}

test "a bridge that keeps every − clip makes no + of one, and adds none for one that's loose" {
  var sign = two_tubes()
  for edit tube in sign.tubes { tube.clip_anode(none) }
  sign.tubes[0].clip_cathodes([5, 20])
  sign.tubes[1].clip_cathodes([])
  welding.draw(edit sign, [vec2(40, 30), vec2(40, 50)], :neon, wide_view)
  expect sign.tubes[0].anode is none and sign.tubes[0].cathodes == [5, 20]
}

test "a bridge may make eight − clips but not nine, and a loop doesn't count its tube's twice" {
  var sign = two_tubes()
  sign.tubes[0].clip_cathodes([1, 2, 3, 4, 5, 6, 7, 8])
  before = copy sign
  expect welding.draw(
    edit sign,
    [vec2(40, 30), vec2(40, 50)],
    :neon,
    wide_view,
  ) fails Refusal.too_many_clips
  expect sign == before

  welding.draw(edit sign, [vec2(30, 30), vec2(40, 10), vec2(50, 30)], :neon, wide_view)
  sign.tubes[0].clip_cathodes([])
  welding.draw(edit sign, [vec2(40, 30), vec2(40, 50)], :neon, wide_view)
  expect sign.tubes.map(tube => tube.cathodes.size) == [8]
}
