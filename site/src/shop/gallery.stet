// The signs that the shop has made already.
import shading { Vec2, vec2 }
import ../rules/flasher { Flasher }
import ../rules/gas { Gas, Mix }
import ../rules/glass { Glass }
import ../rules/glasswork
import ../rules/sign { Sign }
import ../rules/tube { Milliamps, Tube, can_be_cathodes }
import ./honeycomb
import ./lettering
import ./pattern { Leg }

// `limit` is the current that shows it best.
pub table Design | title: Str        | limit: Milliamps {
  diner          | "All-night diner" | 30
  tattoo         | "Tattoo parlor"   | 70
  storm          | "Thunderstorm"    | 35
  hive           | "Honeycomb"       | 50
  tiki           | "Tiki bar"        | 40
  bare           | "A bare wall"     | 30
}

pub fn Design.sign(self) -> Sign {
  match self {
    :diner => diner()
    :tattoo => tattoo()
    :storm => storm()
    :hive => Sign {
      tubes: [honeycomb.tube(vec2(80, 35)), word(:mercury, "HONEY", vec2(80, 80), 13)],
    }
    :tiki => tiki()
    :bare => Sign {}
  }
}

// A tube with an electrode at each end of its trunk.
pub fn tube_of(kind: Gas, trunk: [Leg], branches: [Str] = []) -> Tube {
  claim result.is_new() and every cell in result.glass.cells { cell.mix == Mix.pure(kind) }

  var glass = Glass()
  ends = pattern.lay(edit glass, trunk, kind)
  for branch in branches {
    _ = pattern.lay_branch(edit glass, pattern.read(branch), kind)
  }

  // A trunk is proved to be one piece, but a branch is welded only if it ends near other glass.
  if not branches.is_empty() { glasswork.insist_on_one_piece(glass) }
  Tube.wired(glass, ends.first, [ends.last])
}

fn shape(kind: Gas, trunk: Str, branches: [Str] = []) -> Tube {
  tube_of(kind, pattern.read(trunk), branches)
}

fn word(kind: Gas, text: Str, center: Vec2, height: F32) -> Tube {
  tube_of(kind, lettering.spell(text, center, height))
}

// Gives a tube a flasher, and a − clip at each of these places instead of the one that it had.
fn flashing(take tube: Tube, flasher: Flasher, places: [Vec2]) -> Tube {
  cells = places.map(
    at => glasswork.cells_near(tube.glass, at, 0.1).first() else panic("a clip is off the glass")
  )
  if not can_be_cathodes(cells, tube.glass.cells.size) { panic("a pattern's clips don't fit") }
  tube.clip_cathodes(cells)
  tube.set_flasher(flasher)
  tube
}

// A word spells itself out if it has a − clip where each letter ends.
fn spelling(kind: Gas, text: Str, center: Vec2, height: F32, flasher: Flasher) -> Tube {
  legs = lettering.spell(text, center, height)
  ends = List.filled_by(text.size, k => {
    line = legs[lettering.spell(text[..k + 1], center, height).size - 1].line
    line[line.size - 1]
  })

  flashing(tube_of(kind, legs), flasher, ends)
}

fn diner() -> Sign {
  cup = shape(:mercury, """
    M 12,81 Q 34,89 56,81 M 47,73 C 63,73 65,56 54,59
    M 53,55 C 53,71 46,79 34,79 C 22,79 15,71 15,55 L 50,55
    """)
  steam = shape(:helium, "M 34,52 L 34,48 C 20,42 46,35 35,27 C 22,18 46,16 36,8 Q 33,5 37,2", [
    "M 34,48 C 15,44 29,35 22,28 C 14,19 28,18 36,8",
    "M 34,50 C 38,42 60,40 48,27 C 39,18 54,14 37,10",
  ])
  arrow = shape(
    :sodium,
    """
      M 72,75 L 77,75 Q 87,61 97,75 Q 107,89 117,75 Q 127,61 137,75 L 150,75
      M 143,66 L 153,75 L 143,84
      """,
    ["M 77,75 Q 86,89 96,73.5", "M 98,76.5 Q 107,60 116,76.5", "M 118,73.5 Q 128,89 137,75"],
  )
  open = word(:neon, "OPEN", vec2(112, 21), 24)
  all_night = word(:krypton, "ALL NIGHT", vec2(112, 49), 11)
  Sign { tubes: [cup, steam, open, all_night, arrow] }
}

// Each heart is a ring, and painted glass joins it to the next at the top and at the bottom.
fn tattoo() -> Sign {
  hearts = shape(:neon, "M 80,16 C 72,-1 47,4 47,24 C 47,42 68,52 80,66", [
    "M 80,16 C 88,-1 113,4 113,24 C 113,42 92,52 80,66",
    "M 80,25 C 74,9 55,10 55,25 C 55,38 71,46 80,56",
    "M 80,25 C 86,9 105,10 105,25 C 105,38 89,46 80,56",
    "M 80,33 C 76,18 63,17 63,26 C 63,34 74,40 80,47",
    "M 80,33 C 84,18 97,17 97,26 C 97,34 86,40 80,47",
    "M 80,16 M 80,25",
    "M 80,25 M 80,33",
    "M 80,47 M 80,56",
    "M 80,56 M 80,66",
  ])
  arrow = shape(:sodium, """
    M 12,52 L 23,55 L 17,65 M 19,49 L 30,52 L 24,62 M 18,57 L 54,42
    M 108,19 L 140,6 M 130,4 L 143,4.7 L 134,14
    """)
  Sign { tubes: [hearts, arrow, word(:mercury, "TATTOO", vec2(80, 79), 15)] }
}

// The bolts all start from one painted pipe inside the cloud, and race for the rod on the roof.
fn storm() -> Sign {
  cloud = shape(:argon, """
    M 78,28 L 36,28 C 20,28 22,11 38,14 C 40,2 58,1 63,9 C 70,-2 92,-2 97,9
    C 103,2 120,3 121,14 C 138,10 140,28 124,28 L 82,28
    """)
  bolts = shape(
    :mercury,
    "M 80,14 L 80,18 M 83,31 L 72,42 L 88,43 L 73,54 L 86,56 L 80,64 L 80,71",
    [
      "M 80,18 M 64,31 L 57,42 L 66,45 L 61,55 L 72,59 L 80,66",
      "M 80,16 M 98,31 L 104,41 L 95,46 L 100,55 L 90,60 L 80,68",
      "M 70,26 M 46,31 L 43,41 L 52,44 L 51,52 L 61,55",
      "M 91,24 M 116,31 L 118,39 L 110,44 L 111,51 L 100,55",
      "M 66,45 L 72,42",
      "M 88,43 L 95,46",
    ],
  )
  house = shape(:sodium, "M 66,83 L 80,73 L 94,83 M 90,82 L 90,89 L 70,89 L 70,82")
  hills =
    shape(:krypton, "M 6,88 Q 22,72 38,84 Q 50,78 64,89 M 96,89 Q 114,74 128,84 Q 142,76 154,88")
  Sign { tubes: [cloud, bolts, house, hills] }
}

// The palm's trunk curls over at the top, so each frond is farther along it than the last.
fn tiki() -> Sign {
  palm = shape(:krypton, "M 30,80 Q 27,55 36,34 Q 37,27 42,28 L 45,31 Q 62,35 61,56", [
    "M 35.2,36 Q 20,32 13,50",
    "M 36.4,32 Q 22,18 9,28",
    "M 38,29 Q 35,13 23,8",
    "M 41,28 Q 46,12 59,9",
    "M 44,30 Q 59,18 70,31",
  ])
  tips = [vec2(13, 50), vec2(9, 28), vec2(23, 8), vec2(59, 9), vec2(70, 31), vec2(61, 56)]
  island = shape(:sodium, "M 6,88 Q 32,77 60,88")
  sea = shape(:mercury, """
    M 66,86 Q 77,88 81,79 Q 85,87 92,86 Q 100,87 104,79 Q 108,87 115,86 Q 123,87 127,79
    Q 131,87 138,86 Q 146,87 152,81
    """)
  Sign {
    tubes: [
      flashing(palm, :quick, tips),
      spelling(:neon, "TIKI", vec2(116, 26), 22, :quick),
      word(:helium, "BAR", vec2(113, 58), 17),
      island,
      sea,
    ],
  }
}
