// Words in glass. A word is one tube, which is painted black between its strokes.
import shading { Vec2, vec2 }
import unicode
import ./pattern { Leg }

const capital_height: F32 = 10
const letter_gap: F32 = 2.8
const space_width: F32 = 4.5
const slant: F32 = 0.14
const apostrophe = "M 0.6,0 L 0,3"

// Each pattern starts at x = 0, and all but the apostrophe's are `capital_height` tall. A phone
// curls an apostrophe either way, by where it's typed.
table pattern_of(letter: Char) -> Str? {
  'A'  => "M 0,10 L 3.5,0 L 7,10 M 1.3,6.8 L 5.7,6.8"
  'B'  => "M 0,10 L 0,0 L 2.6,0 C 6.2,0 6.2,4.7 2.6,4.7 L 1,4.7 M 2.8,4.7 C 7,4.7 7,10 2.8,10 L 1,10"
  'C'  => "M 6.6,1.6 C 4.6,-1.4 0,0 0,5 C 0,10 4.6,11.4 6.6,8.4"
  'D'  => "M 0,10 L 0,0 L 2,0 C 8,0 8,10 2,10 L 1,10"
  'E'  => "M 5.2,0 L 0,0 L 0,10 L 5.2,10 M 0.8,4.9 L 4.4,4.9"
  'F'  => "M 0,10 L 0,0 L 5.2,0 M 0.8,4.9 L 4.4,4.9"
  'G'  => "M 6.6,1.6 C 4.6,-1.4 0,0 0,5 C 0,11.4 7,11.6 7,5.6 L 3.8,5.6"
  'H'  => "M 0,10 L 0,0 M 0.6,5 L 5.4,5 M 6,0 L 6,10"
  'I'  => "M 0,10 L 0,0"
  'J'  => "M 0,7.4 C 0,10.9 4.6,10.9 4.6,7 L 4.6,0"
  'K'  => "M 0,10 L 0,0 M 5.6,0 L 0.8,5 L 6,10"
  'L'  => "M 0,0 L 0,10 L 5,10"
  'M'  => "M 0,10 L 0.6,0 L 4.2,8 L 7.8,0 L 8.4,10"
  'N'  => "M 0,10 L 0,0 L 6.2,10 L 6.2,0"
  'O'  => "M 3.3,0 C -1.1,0.3 -1.1,10 3.7,10 C 8.5,10 8.5,0.3 4.1,0"
  'P'  => "M 0,10 L 0,0 L 2.6,0 C 6.8,0 6.8,5.6 2.6,5.6 L 1,5.6"
  'Q'  => "M 3.3,0 C -1.1,0.3 -1.1,10 3.7,10 C 8.5,10 8.5,0.3 4.1,0 M 4.2,7 L 7.6,10.8"
  'R'  => "M 0,10 L 0,0 L 2.6,0 C 6.8,0 6.8,5.4 2.6,5.4 L 1,5.4 M 2.8,5.6 L 6,10"
  'S'  => "M 5.5,1.2 C 2.6,-1.8 -2.4,2.4 2.8,4.8 C 8.8,7.4 3.4,12.2 0,8.6"
  'T'  => "M 0,0 L 6.4,0 M 3.2,0.6 L 3.2,10"
  'U'  => "M 0,0 L 0,6.4 C 0,11.2 6.2,11.2 6.2,6.4 L 6.2,0"
  'V'  => "M 0,0 L 3.4,10 L 6.8,0"
  'W'  => "M 0,0 L 2.4,10 L 5,2 L 7.6,10 L 10,0"
  'X'  => "M 0,10 L 6.2,0 M 0,0 L 6.2,10"
  'Y'  => "M 0,0 L 3.2,5.4 L 6.4,0 M 3.2,5.8 L 3.2,10"
  'Z'  => "M 0,0 L 6,0 L 0,10 L 6,10"
  '0'  => "M 2.3,0 C -0.8,0.3 -0.8,10 2.7,10 C 6.2,10 6.2,0.3 3.1,0"
  '1'  => "M 0,2.4 L 2.8,0 L 2.8,10"
  '2'  => "M 0.2,2.4 C 0.8,-1.2 6.8,-0.6 5.2,3.8 C 4.6,5.4 2,7.6 0,10 L 5.8,10"
  '3'  => "M 0.3,1.2 C 4,-2.2 8,3.8 2,4.7 C 8.8,4.8 5,12.8 0,8.8"
  '4'  => "M 4.8,10 L 4.8,0 L 0,7 L 6.6,7"
  '5'  => "M 5.4,0 L 0.9,0 L 0.4,4.5 C 7.2,1.8 7.8,13 0,9.2"
  '6'  => "M 4.8,0.3 C 1.6,-1 0,2.6 0,6.4 C 0,11.2 5.8,11.2 5.8,6.8 C 5.8,3.4 2,3.2 0.8,5.4"
  '7'  => "M 0,0 L 5.8,0 L 1.8,10"
  '8'  => "M 2.9,4.7 C -0.6,3.4 0,0 2.9,0 C 5.8,0 6.4,3.4 2.9,4.7 C -1.2,6.2 -0.6,10 2.9,10 C 6.4,10 7,6.4 3.5,5"
  '9'  => "M 1,9.7 C 4.2,11 5.8,7.4 5.8,3.6 C 5.8,-1.2 0,-1.2 0,3.2 C 0,6.6 3.8,6.8 5,4.6"
  '\'' => apostrophe
  '‘'  => apostrophe
  '’'  => apostrophe
  else => none
}

// This lists the table's characters again, so that a missing row would fail the proof.
spec fn is_allowed(typed: Char) -> Bool {
  typed is 'A'..='Z' | 'a'..='z' | '0'..='9' | '\'' | '‘' | '’' | ' '
}

// Whether it has only letters, digits, apostrophes and spaces.
pub spec fn is_bendable(text: Str) -> Bool {
  every typed in text.chars { is_allowed(typed) }
}

fn can_bend(typed: Char) -> Bool {
  claim result == is_allowed(typed)

  typed == ' ' or pattern_of(typed.upper_ascii()) is not none
}

// The first character that can't be bent, with any accent or other mark that's part of it.
pub fn first_unbendable(text: Str) -> Str? {
  claim (result is none) == is_bendable(text)

  odd = try text.chars.list().first_where(typed => not can_bend(typed))
  at = text.cut_text("{odd}").0.size
  unicode.first_graphemes(text[unicode.grapheme_start(text, at)..], 1)
}

// The legs that spell out a text, centered on a point. They're `height` tall, unless that would
// make them wider than `room`. It panics unless the text can be bent.
pub fn spell(text: Str, center: Vec2, height: F32, room: F32 = 150) -> List<Leg> {
  var legs = List<Leg>(), width: F32 = 0, left: F32 = 0
  for letter in text.upper_ascii().chars {
    if letter != ' ' {
      written = pattern_of(letter) else panic("a character has no pattern")
      add_letter(edit legs, pattern.read(written), left)
      width = right_edge(legs)
      left = width + letter_gap
    } else if not legs.is_empty() {
      left += space_width
    }
  }

  scale = min(height / capital_height, room / max(width, 1))
  for edit leg in legs {
    for edit point in leg.line {
      upright = point - vec2(width, capital_height) / 2
      point = center + vec2(upright.x - upright.y * slant, upright.y) * scale
    }
  }

  legs
}

fn add_letter(edit legs: List<Leg>, take letter: List<Leg>, left: F32) {
  for edit leg in letter {
    for edit point in leg.line { point.x += left }
  }

  if legs.last()?.line.last() is some(end) {
    legs.push(Leg { line: [end, letter[0].line[0]], is_painted: true })
  }

  legs.append(letter)
}

fn right_edge(legs: [Leg]) -> F32 {
  legs.flat_map(leg => leg.line.map(point => point.x)).max() else 0
}
