// Page tests of the ready-made signs' menu, and of the field for a word.
import test_tabs { wait }
import ../helpers/pages { color_at, develop, open_street }

with test_tabs

test "another sign can be hung, and a word spelled on a bare wall" {
  set_time_limit(8m)
  tab = open_street()
  tab.click("Signs")
  tab.click("Thunderstorm")
  wait(3s)
  develop(tab)
  cloud = color_at(tab, 50, 28)
  expect cloud.is_glowing() and cloud.b > cloud.g and tab.is_visible("35 mA")

  tab.click("Signs")
  tab.click("A bare wall")
  tab.click("Krypton")
  tab.click("Spell a word")
  tab.type("Word", "i")
  tab.click("Bend it in krypton")
  wait(1s)
  develop(tab)
  letter = color_at(tab, 80, 45)
  expect letter.is_glowing() and letter.g > letter.r and color_at(tab, 50, 28).level() < 60
}

test "the field for a word doesn't drop the end of a long one" {
  set_time_limit(8m)
  tab = open_street()
  tab.click("Spell a word")
  tab.type("Word", "Open 24 hours a day")
  expect tab.value("Word") == "Open 24 hours a day"
}

test "a word that can't be bent is refused, with the reason" {
  set_time_limit(8m)
  tab = open_street()
  reasons = [
    ("Café!", "The shop has no pattern for “é”. Use A to Z, 0 to 9 and apostrophes."),
    ("'", "A word needs a letter or a digit."),
    ("Open 24 hours a day", "The shop bends at most 14 characters at a time."),
  ]

  for (word, reason) in reasons {
    tab.click("Spell a word")
    tab.type("Word", word)
    tab.press("enter")
    wait(50ms)
    expect tab.is_visible(reason) and tab.is_disabled("Undo")
  }
}
