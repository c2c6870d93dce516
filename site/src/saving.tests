import shading { Vec2, vec2 }
import ./helpers/signs { drag, run, two_tubes }
import ./helpers/worlds { run_ticks, use_tool, uv_of, wall_with_line }
import ./rules/gas
import ./rules/tube
import ./shop/gallery { Design }
import ./tools/bench { Tool }
import ./tools/refusal { Refusal }

fn read_back(text: Str) -> Sign? { (try json.try_decode<SavedSign>(text)).restored() }

test "every ready-made sign comes back just as it was" (design: Design) {
  expect read_back(json.encode(saved(design.sign()))) == design.sign()
}

test "a burning sign comes back dark, with its blend of gases and its loose clip" {
  var sign = two_tubes()
  drag(edit sign, :draw, [vec2(40, 30), vec2(40, 50)])
  sign.tubes[0].clip_cathodes([])
  run(edit sign, 1)
  was = sign.tubes[0]
  expect read_back(json.encode(saved(sign)))
    == Sign { tubes: [Tube.wired(was.glass, was.anode, [])] }
}

test "a sign that was cut as it burned comes back with nothing on its meter" {
  var sign = two_tubes()
  run(edit sign, 1)
  drag(edit sign, :cut, [vec2(20, 30), vec2(60, 30)])
  expect sign.passed > 0 and sign.cut_away > 0
  expect read_back(json.encode(saved(sign))) == Sign { tubes: [two_tubes().tubes[1]] }
}

// A tube of two neon cells, as it was first saved.
fn two_cells(links: Str, clips: Str = "") -> Text {
  cell = `{"at":{"x":1,"y":2},"mix":{"amounts":[1000000,0,0,0,0,0]}}`
  `{"tubes":[{"cells":[` + "{cell},{cell}" + `],"links":[` + "{links}]{clips}" + `}]}`
}

test "a saved tube is refused if it's empty or in pieces, or names a cell that it hasn't got" {
  sign = read_back(two_cells(`{"a":0,"b":1}`, clips: `,"anode":1`)) else panic("it can be restored")
  expect sign.tubes[0].glass.cells[1].mix == gas.Mix.pure(:neon)
  expect sign.tubes[0].anode == 1

  expect read_back(`{"tubes":[{"cells":[],"links":[]}]}`) is none
  expect read_back(two_cells("")) is none
  expect read_back(two_cells(`{"a":0,"b":2}`)) is none
  expect read_back(two_cells(`{"a":0,"b":1}`, clips: `,"cathode":2`)) is none
}

test "whatever was saved, a sign that's restored can burn" (found: SavedSign) {
  var sign = found.restored() else return
  sign.tick(30)
  expect sign.tubes.size == found.tubes.size
}

test "a flashing tube comes back with its − clips, at the start of its round" (flasher: Flasher) {
  var sign = two_tubes()
  sign.tubes[0].clip_anode(8)
  sign.tubes[0].clip_cathodes([1, 3, 5, 7, 9, 11, 13, 20])
  sign.tubes[0].set_flasher(flasher)
  fresh = copy sign
  run(edit sign, 2)
  expect read_back(json.encode(saved(sign))) == fresh
}

test "a sign that was saved before there were flashers has its clips where they were, and none" {
  cases: List<(Str, List<Size>)> = [("0", [0]), ("null", [])]
  for (cathode, cathodes) in cases {
    text = two_cells(`{"a":0,"b":1}`, clips: `,"anode":1,"cathode":` + cathode)
    [tube] = (read_back(text) else panic("it can be restored")).tubes else panic("there's one tube")
    expect tube.anode == 1 and tube.cathodes == cathodes and tube.flasher == :off
  }
}

test "a saved tube is refused if its − clips are too many, share a cell or aren't on its glass" {
  var found = saved(two_tubes())
  found.tubes[0].other_cathodes = [0, 1, 2, 3, 4, 5, 6]
  expect found.restored() is not none

  found.tubes[0].other_cathodes = each([0, 1, 2, 3, 4, 5, 6, 7], [20], [3, 3], [21])
  expect found.restored() is none
}

// These are along the line, on a second tube below it, or between the two.
data Place { x: Size where it < 9, y: Size where it < 3 }
type Step = press(Tool, Place) | move(Place) | release | wait | undo | redo

fn Place.at(self) -> Vec2 { vec2(20 + F32(@x) * 15, 45 + F32(@y) * 10) }

test "whatever is done to a flashing tube with eight − clips, the sign can be saved and opened" (
  steps: List<Step>,
) {
  set_time_limit(2m)
  var world = wall_with_line(clips: [35, 50, 65, 80, 95, 110, 125])
  use_tool(edit world, :flash, [vec2(80, 45)])
  use_tool(edit world, :draw, [vec2(20, 65), vec2(140, 65)])
  for step in steps {
    if step is :press(tool, _) { world.settings.tool = tool }
    match step {
      :press(_, place) => world.apply(:press(uv_of(world, place.at())))
      :move(place) => world.apply(:move(uv_of(world, place.at())))
      :release => world.apply(:release)
      :wait => run_ticks(edit world, 20)
      :undo => world.apply(:undo)
      :redo => world.apply(:redo)
    } catch Refusal(_) {}

    opened = saved(world.sign).restored() else panic("it can be restored")
    expect opened.tubes.map(tube => (tube.anode, tube.cathodes, tube.flasher))
      == world.sign.tubes.map(tube => (tube.anode, tube.cathodes, tube.flasher))
    expect world.leads().all(lead => lead.to.is_finite())
  }
}
