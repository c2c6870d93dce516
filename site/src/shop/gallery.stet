// The signs that the shop has made already.
import shading { Vec2, vec2 }
import ../rules/gas { Gas }
import ../rules/glass { Glass }
import ../rules/sign { Sign }
import ../rules/tube { Tube }
import ./lettering
import ./pattern { Leg }

// A tube with an electrode at each end of its trunk.
pub fn tube_of(kind: Gas, trunk: [Leg], branches: [Str] = []) -> Tube {
  var glass = Glass()
  ends = pattern.lay(edit glass, trunk, kind)
  for branch in branches {
    _ = pattern.lay_branch(edit glass, pattern.read(branch), kind)
  }

  Tube.wired(glass, ends.first, ends.last)
}

fn shape(kind: Gas, trunk: Str, branches: [Str] = []) -> Tube {
  tube_of(kind, pattern.read(trunk), branches)
}

fn word(kind: Gas, text: Str, center: Vec2, height: F32) -> Tube {
  tube_of(kind, lettering.spell(text, center, height))
}

pub fn diner() -> Sign {
  cup = shape(:mercury, """
    M 12,81 Q 34,89 56,81 M 47,73 C 63,73 65,56 54,59
    M 53,55 C 53,71 46,79 34,79 C 22,79 15,71 15,55 L 50,55
    """)
  steam = shape(:helium, "M 34,52 L 34,48 C 20,42 46,35 35,27 C 22,18 46,16 36,8 Q 33,5 37,2", [
    "M 34,48 C 8,45 33,35 22,28 C 10,19 28,18 36,8",
    "M 34,50 C 38,42 60,40 48,27 C 39,18 54,14 37,10",
  ])
  arrow = shape(
    :sodium,
    """
      M 72,75 L 77,75 Q 87,61 97,75 Q 107,89 117,75 Q 127,61 137,75 L 150,75
      M 143,66 L 153,75 L 143,84
      """,
    ["M 77,75 Q 86,89 96,73.5", "M 98,76.5 Q 107,60 116,76.5", "M 118,73.5 Q 128,89 137,75"],
  )
  open = word(:neon, "OPEN", vec2(112, 21), 24)
  all_night = word(:krypton, "ALL NIGHT", vec2(112, 49), 11)
  Sign { tubes: [cup, steam, open, all_night, arrow] }
}
