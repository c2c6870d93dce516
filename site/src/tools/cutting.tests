import shading { vec2 }
import ../helpers/signs { are_dark, are_lit, in_millicoulombs, run, two_tubes, wide_view }
import ../helpers/worlds { run_ticks, use_tool, wall_with_line }
import ../rules/gas { Mix }
import ../rules/meter
import ../rules/tube { ticks_per_second }
import ./reach { Spot }
import ./valve { Valve }
import ./welding

test "a cut makes two tubes of one, and each keeps the electrode that was on it" {
  var sign = two_tubes()
  cut(edit sign, [vec2(40, 20), vec2(40, 40)])
  [left, right, uncut] = sign.tubes else panic("there are three tubes")
  expect (left.glass.cells.size, right.glass.cells.size) == (9, 9)
  expect left.anode == 0 and left.cathodes.is_empty()
  expect right.anode is none and right.cathodes == [8]
  expect uncut == two_tubes().tubes[1]
}

test "the two sides of a cut no longer share their gas" {
  var sign = two_tubes()
  cut(edit sign, [vec2(40, 30)])
  var valve = Valve(sign, Spot { tube: 0, cell: 8 })
  for _ in 0..ticks_per_second { valve.tick(edit sign, :inward(:krypton)) }
  run(edit sign, 2)
  expect sign.tubes[0].glass.cells[0].mix.amount(:krypton) > gas.full / 2
  expect sign.tubes[1].glass.cells.all(cell => cell.mix == Mix.pure(:neon))
}

test "cutting one of two branches leaves one tube, which lights by the other" {
  var sign = Sign { tubes: [two_tubes().tubes[0]] }
  welding.draw(edit sign, [vec2(26, 30), vec2(40, 10), vec2(54, 30)], :neon, wide_view)
  cut(edit sign, [vec2(40, 30)])
  run(edit sign, 4)
  expect sign.tubes.size == 1 and sign.tubes[0].charges.left > 0
}

test "a sweep along a tube takes it all away, crumbs included" {
  var sign = two_tubes()
  cut(edit sign, [vec2(26, 30), vec2(55, 30)])
  expect sign.tubes == [two_tubes().tubes[1]]
}

// A maze has sixteen cells, which are so far apart that a snip takes just one. Each opens into the
// next, and `shortcuts` join others too.
type Id = Size where it < 16
type Cathodes = List<Id> where it.size <= 8

data Maze {
  shortcuts: List<(Id, Id)>,
  painted: List<Id>,
  anode: Id,
  cathodes: Cathodes,
  flasher: Flasher,
}

fn Maze.cell(self, id: Size) -> Cell {
  Cell {
    at: vec2(F32(id) * 10, 0),
    mix: Mix.pure(Gas.all[id % 6]),
    is_painted: @painted.any(it => it == id),
  }
}

// No two cells have the same charge, and no two links the same spark.
fn charge_of(id: Size) -> Voltage { 1 << id }

fn spark_of(a: Size, b: Size) -> Spark {
  var state = Spark()
  state.carry((a * 16 + b) * 300)
  state.excited(across: (a + b) % 2, threshold: 0)
}

fn Maze.is_open(self, a: Size, b: Size) -> Bool {
  a != b
    and ((a - b).abs() == 1
      or @shortcuts.any(((c, d)) => (c == a and d == b) or (c == b and d == a)))
}

// The tube that has just these cells of the maze.
fn Maze.tube(self, ids: [Size]) -> Tube {
  var glass = Glass(), sparks = List<Spark>()
  for id in ids { _ = glass.add_cell(@cell(id)) }
  for a in 0..ids.size {
    for b in a..ids.size {
      if not @is_open(ids[a], ids[b]) { continue }
      glass.join(a, b)
      sparks.push(spark_of(ids[a], ids[b]))
    }
  }

  cathodes = List<Size>.filled_by(ids.size, k => k).filter(k => @cathodes.any(id => id == ids[k]))
  Tube.remade(glass, ids.map(charge_of), sparks, ids.find(@anode), cathodes, @flasher)
}

// Each cell takes the lowest id that it can reach, and those with the same one are a piece.
fn Maze.pieces(self, ids: [Size]) -> List<List<Size>> {
  var lowest = List<Size>.filled_by(16, id => id)
  for _ in ids {
    for a in ids {
      for b in ids {
        if @is_open(a, b) { lowest[a] = min(lowest[a], lowest[b]) }
      }
    }
  }

  ids
    .map(first => ids.filter(id => lowest[id] == first))
    .filter(piece => piece.count(id => not @cell(id).is_painted) >= 4)
}

type Snips = List<Id> where it.size <= 4

test "cuts leave the same glass, gas, charge, clips and flasher as a plain model" (
  maze: Maze,
  snips: Snips,
) {
  var model: List<List<Size>> = [List<Size>.filled_by(16, id => id)]
  var sign = Sign { tubes: [maze.tube(model[0])] }
  for snip in snips {
    expect cut(edit sign, [maze.cell(snip).at]) == model.any(ids => ids.has(snip))
    model = model.flat_map(ids => if ids.has(snip) {
      maze.pieces(ids.filter(id => id != snip))
    } else {
      [ids]
    })

    expect sign.tubes == model.map(ids => maze.tube(ids))
    gone = List<Size>.filled_by(16, id => id).filter(id => not model.any(ids => ids.has(id)))
    expect sign.cut_away == gone.sum(id => Int(charge_of(id)))
  }
}

test "the pieces of a tube whose gases have begun to blend keep that blend, and their charge" {
  var sign = two_tubes()
  welding.draw(edit sign, [vec2(60, 30), vec2(60, 50)], :helium, wide_view)
  run(edit sign, 1)
  (cells, stored) = (copy sign.tubes[0].glass.cells, copy sign.tubes[0].charges.stored)
  cut(edit sign, [vec2(40, 50)])
  [blended, argon] = sign.tubes else panic("there are two tubes")
  expect blended.glass.cells == cells[..21] + cells[33..] and argon.glass.cells == cells[21..30]
  expect 0 < blended.glass.cells[20].mix.amount(:helium) < gas.full
  expect blended.charges.stored == stored[..21] + stored[33..]
    and argon.charges.stored == stored[21..30]
  expect sign.cut_away == stored[30..33].sum() and sign.cut_away > 0
}

test "a cut takes the glass that's within its reach, and nothing just beyond" {
  var sign = two_tubes()
  expect not cut(edit sign, [vec2(20, 32.5), vec2(60, 32.5)]) and sign == two_tubes()
  expect cut(edit sign, [vec2(40, 32.3)])
  expect sign.tubes.map(tube => tube.glass.cells.size) == [10, 10, 21]
}

test "a burning tube's charge outlasts a cut, and then the weld that mends it" {
  var world = wall_with_line(ticks: 10 * ticks_per_second)
  use_tool(edit world, :cut, [vec2(80, 35), vec2(80, 55)])
  expect meter.read(world.sign) == meter.Reading { entered: 300, left: 293, stored: 7 }
  expect world.sign.tubes.all(tube => are_lit(tube.sparks))
  expect world.sign.tubes.map(tube => in_millicoulombs(tube.charges.stored.sum())) == ["4.6", "1.4"]

  run_ticks(edit world, 10 * ticks_per_second)
  [plus, minus] = copy world.sign.tubes else panic("there are two pieces")
  expect are_dark(plus.sparks + minus.sparks)
  expect in_millicoulombs(plus.charges.stored.sum()) == "45.2"

  reading = meter.read(world.sign)
  use_tool(edit world, :draw, [vec2(76, 45), vec2(84, 45)])
  [mended] = world.sign.tubes else panic("there's one tube")
  expect mended.charges.stored == plus.charges.stored + minus.charges.stored + [0, 0, 0]
  expect are_dark(mended.sparks) and meter.read(world.sign) == reading
}
