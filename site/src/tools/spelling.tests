import ../helpers/signs { run }
import ../helpers/worlds { bare_wall, wall_of_copies }
import ../rules/tube { Tube }

test "a second word goes where there's room, and a word needs a letter" {
  var sign = Sign {}
  spell(edit sign, "wwwwwwwwwwwwww", :neon)
  spell(edit sign, "Bar", :argon)
  expect sign.tubes[0].glass.cells.all(cell => 30 < cell.at.y < 60)
  expect sign.tubes[1].glass.cells.all(cell => cell.at.y < 30 and cell.mix == Mix.pure(:argon))
  expect spell(edit sign, "  ", :neon) fails Refusal.no_letters
}

fn middle_height(tube: Tube) -> F32 {
  levels = tube.glass.cells.map(cell => cell.at.y).sorted()
  ((levels[0] + levels[levels.size - 1]) / 2).round()
}

test "a fourth word lies over one of the first three, and isn't welded to it" {
  var world = bare_wall()
  for word in ["OPEN", "BAR", "EAT", "HOT"] { world.apply(:spell(word)) }
  expect world.sign.tubes.map(middle_height) == [45, 16, 74, 74]
  expect world.sign.tubes.map(tube => tube.glass.cells.size) == [154, 119, 103, 106]
}

test "a word is refused just if the wall has no room for it" {
  var world = wall_of_copies()
  expect world.sign.tubes.sum(tube => tube.glass.cells.size) == 1586
  expect world.apply(:spell("OPEN")) fails Refusal.wall_full
  world.apply(:spell("I"))
  expect world.sign.tubes.sum(tube => tube.glass.cells.size) == 1598
  expect world.apply(:spell("I")) fails Refusal.wall_full
}

fn spelled(word: Str) -> Sign {
  var sign = Sign {}
  spell(edit sign, word, :neon)
  sign
}

test "a word keeps its digits and its apostrophe, and isn't bent without its accent" {
  expect spelled("24 hours") != spelled("hours")
  expect spelled("Joe's") != spelled("Joe s") and spelled("Joe's") == spelled("Joe’s")
  expect spelled("CAFÉ") fails Refusal(_)
}

// Most of what's typed is on a plain keyboard, but anything can be pasted.
type Printable = u8 where 32 <= it <= 126
type Key = plain(Printable) | pasted(Char)
type Keys = List<Key> where it.size <= 6

fn typed(keys: [Key]) -> Text {
  var word = ""
  for key in keys {
    match key {
      :plain(code) => word.push_char(Char(code))
      :pasted(character) => word.push_char(character)
    }
  }

  word
}

test "a word is refused, or else each of its characters shows in the glass" (keys: Keys) {
  word = typed(keys)
  whole = spelled("I{word}") catch Refusal(_) { return }
  for character in word.chars {
    if character != ' ' {
      expect spelled("I" + word.replace("{character}", " ")) != whole
    }
  }
}

test "a word with digits is one tube, which lights from end to end" {
  var sign = spelled(each("Open 24 hours", "0123456789", "Joe's", "88888888888888"))
  run(edit sign, 5)
  [word] = sign.tubes else panic("there's one tube")
  expect word.sparks.all(state => state.is_lit()) and word.charges.left > 0
}

test "a word is refused for its first odd character, then for having no letter, then for its length" {
  expect spelled("Café!") fails Refusal.no_pattern("é")
  expect spelled("'?") fails Refusal.no_pattern("?")
  expect spelled("Open all day & night") fails Refusal.no_pattern("&")
  expect spelled(each("", "'", " ’ ‘", "'".repeat(15))) fails Refusal.no_letters
  expect spelled("Open 24 hours 7") fails Refusal.word_too_long
  expect spelled(" Joe’s 24 hours ") == spelled("JOE'S 24 HOURS")
}
