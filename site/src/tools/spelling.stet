// Spelling hangs a word that the shop has bent, as one more tube.
import shading { vec2 }
import ../rules/gas { Gas, Mix }
import ../rules/sign { Sign, keeps_past }
import ../shop/gallery
import ../shop/lettering
import ../stage
import ./limits
import ./refusal { Refusal }

// A longer word would be too small to read.
pub const longest_word = 14

// A word is one more tube, which is full of the gas that was chosen. The others are as they were.
pub spec fn is_spelled(before: Sign, after: Sign, word: Str, kind: Gas) -> Bool {
  made = after.tubes.last() else return false
  lettering.is_bendable(word)
    and identical(after.tubes, before.tubes + [made])
    and keeps_past(before, after)
    and made.is_new()
    and every cell in made.glass.cells { cell.mix == Mix.pure(kind) }
}

// Hangs a word in whichever third of the wall has the least glass.
pub fn spell(edit sign: Sign, word: Str, kind: Gas) {
  claim if fails { identical(sign, old sign) } else { is_spelled(old sign, sign, word, kind) }

  check_word(word)
  heights: [F32; 3] = [45, 16, 74]
  y = heights.min_by(
    y => sign.tubes.sum(tube => tube.glass.cells.count(cell => (cell.at.y - y).abs() < 14))
  ) else panic("there are three heights")
  legs = lettering.spell(word, vec2(stage.middle.x, y), 21)
  made = gallery.tube_of(kind, legs)
  limits.check_room(sign.tubes, made)
  sign.tubes.push(made)
}

fn check_word(word: Str) {
  spec is_bendable = lettering.is_bendable(word)
  spec has_letter = any typed in word.chars { is_letter_or_digit(typed) }
  claim (fails Refusal.no_pattern(_)) == not is_bendable
  claim (fails Refusal.no_letters) == (is_bendable and not has_letter)
  claim succeeds == (is_bendable and has_letter and word.trim().char_count() <= longest_word)

  if lettering.first_unbendable(word) is some(typed) { fail Refusal.no_pattern(typed) }
  if not word.chars.any(is_letter_or_digit) { fail Refusal.no_letters }
  if word.trim().char_count() > longest_word { fail Refusal.word_too_long }
}

fn is_letter_or_digit(typed: Char) -> Bool { typed is 'A'..='Z' | 'a'..='z' | '0'..='9' }
