import shading { vec2 }
import ../helpers/signs { run, straight_tube }
import ../rules/sign { Sign }

test "beads of charge run from the anode toward the cathode, whichever end that's at" (
  is_swapped: Bool,
) {
  var sign = Sign { tubes: [straight_tube(vec2(0, 0), vec2(20, 0), :neon)] }
  if is_swapped {
    sign.tubes[0].clip_anode(10)
    sign.tubes[0].clip_cathodes([0])
  }

  run(edit sign, 1)
  expect of(sign.tubes[0], shows_charge: true).all(piece => {
    is_rightward = (piece.end.at.x - piece.start.at.x) * piece.drift > 0
    is_rightward != is_swapped
  })

  expect of(sign.tubes[0]).all(piece => piece.drift == 0)
}

test "pumped gas is drawn thin, and full gas isn't" {
  var tube = straight_tube(vec2(0, 0), vec2(20, 0), :neon)
  tube.pump(5, 3500)
  expect of(tube).map(piece => piece.thinness) == [0, 0, 0, 0, 0, 1, 0, 0, 0, 0, 0]
}

test "a line that's too long for a tube still follows the pencil, and shows only its newest part" {
  shown = molten([vec2(0, 0), vec2(100_000, 0)], :neon)
  expect shown.size == 500 and shown[499].end.at == vec2(100_000, 0)
}
