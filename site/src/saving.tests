import shading { vec2 }
import ./rules/sign { run }
import ./shop/gallery { Design }
import ./tools/bench { drag, two_tubes }
import ./rules/gas

fn read_back(text: Str) -> Sign? { (try json.try_decode<SavedSign>(text)).restored() }

test "every ready-made sign comes back just as it was" (design: Design) {
  expect read_back(json.encode(saved(design.sign()))) == design.sign()
}

test "a burning sign comes back dark, with its blend of gases and its loose clip" {
  var sign = two_tubes()
  drag(edit sign, :draw, [vec2(40, 30), vec2(40, 50)])
  sign.tubes[0].clip_cathodes([])
  run(edit sign, 1)
  was = sign.tubes[0]
  expect read_back(json.encode(saved(sign)))
    == Sign { tubes: [Tube.wired(was.glass, was.anode, [])] }
}

test "a sign that was cut as it burned comes back with nothing on its meter" {
  var sign = two_tubes()
  run(edit sign, 1)
  drag(edit sign, :cut, [vec2(20, 30), vec2(60, 30)])
  expect sign.passed > 0 and sign.cut_away > 0
  expect read_back(json.encode(saved(sign))) == Sign { tubes: [two_tubes().tubes[1]] }
}

// A tube of two neon cells, as it's saved today.
fn two_cells(links: Str, clips: Str = "") -> Text {
  cell = `{"at":{"x":1,"y":2},"mix":{"amounts":[1000000,0,0,0,0,0]}}`
  `{"tubes":[{"cells":[` + "{cell},{cell}" + `],"links":[` + "{links}]{clips}" + `}]}`
}

test "a saved tube is refused if it's empty or in pieces, or names a cell that it hasn't got" {
  sign = read_back(two_cells(`{"a":0,"b":1}`, clips: `,"anode":1`)) else panic("it's sound")
  expect sign.tubes[0].glass.cells[1].mix == gas.Mix.pure(:neon)
  expect sign.tubes[0].anode == 1

  expect read_back(`{"tubes":[{"cells":[],"links":[]}]}`) is none
  expect read_back(two_cells("")) is none
  expect read_back(two_cells(`{"a":0,"b":2}`)) is none
  expect read_back(two_cells(`{"a":0,"b":1}`, clips: `,"cathode":2`)) is none
}

test "whatever was saved, a sign that's restored can burn" (found: SavedSign) {
  var sign = found.restored() else return
  sign.tick(30)
  expect sign.tubes.size == found.tubes.size
}
