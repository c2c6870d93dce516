import shading { vec2 }
import ../helpers/signs { run, two_tubes, wide_view }
import ../rules/gas { Mix }
import ../rules/tube { ticks_per_second }
import ./welding

fn hold_open(edit sign: Sign, spot: Spot, flow: Flow, ticks: Size) {
  var valve = Valve(sign, spot)
  for _ in 0..ticks {
    valve.tick(edit sign, flow)
    sign.tick(30)
  }
}

test "new gas fills the cells near the valve first, and in time the whole tube" {
  var sign = two_tubes()
  hold_open(edit sign, Spot { tube: 0, cell: 0 }, :inward(:krypton), 12)
  expect sign.tubes[0].glass.cells[1].mix.amount(:krypton) > gas.full / 2
  expect sign.tubes[0].glass.cells[18].mix == Mix.pure(:neon)

  hold_open(edit sign, Spot { tube: 0, cell: 0 }, :inward(:krypton), 2 * ticks_per_second)
  expect sign.tubes[0].glass.cells.all(cell => cell.mix == Mix.pure(:krypton))
}

test "pumping out the lit branch sends the glow down the other" {
  var sign = Sign { tubes: [two_tubes().tubes[0]] }
  welding.draw(edit sign, [vec2(26, 30), vec2(40, 10), vec2(54, 30)], :neon, wide_view)
  (straight, detour) = (13, 32)
  run(edit sign, 3)
  expect sign.tubes[0].sparks[straight].is_lit() and not sign.tubes[0].sparks[detour].is_lit()

  hold_open(edit sign, Spot { tube: 0, cell: 10 }, :outward, 3 * ticks_per_second)
  expect not sign.tubes[0].sparks[straight].is_lit() and sign.tubes[0].sparks[detour].is_lit()
}

test "a tube that's been pumped empty stays dark until it's filled again" {
  var sign = two_tubes()
  middle = Spot { tube: 0, cell: 10 }
  hold_open(edit sign, middle, :outward, 20 * ticks_per_second)
  run(edit sign, 3)
  expect not sign.tubes[0].sparks.any(spark => spark.is_lit())

  hold_open(edit sign, middle, :inward(:helium), 2 * ticks_per_second)
  expect sign.tubes[0].sparks.all(spark => spark.is_lit())
}
