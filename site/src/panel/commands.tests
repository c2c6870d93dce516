// Page tests of the shortcuts, Undo and Redo, and the help.
import test_tabs { css, role, wait }
import ../helpers/pages {
  burning_tubes, color_at, develop, drag, open_dark_line, open_street, point_at,
}

with test_tabs

test "keys choose tools, undo a change and open the help" {
  set_time_limit(8m)
  tab = open_street()
  tab.press("c")
  expect tab.attribute("Cut", "aria-pressed") == "true" and tab.is_disabled("Undo")
  drag(tab, [(34, 70), (34, 88)])
  wait(50ms)
  expect not tab.is_disabled("Undo")
  tab.press("ctrl+z")
  wait(3s)
  develop(tab)
  expect color_at(tab, 34, 79).is_glowing() and tab.is_disabled("Undo")

  tab.press("?")
  expect tab.has_text(
    css("dialog"),
    "Dark gas lights when the voltage across it passes its threshold.",
  )
  tab.click("Back to the sign")
  expect tab.count(css("dialog")) == 0
}

table control_for(shortcut: Str) -> Str? {
  "Next gas"        => "Neon"
  "Power on or off" => "Power"
  else              => none
}

test "every shortcut in the help has a button too" {
  set_time_limit(8m)
  tab = open_street()
  tab.click("Help")
  shortcuts = tab.texts(css(".shortcuts dt"))
  tab.click("Back to the sign")
  expect shortcuts.has("Undo")
  for shortcut in shortcuts {
    expect tab.count(role(:button, control_for(shortcut) else shortcut)) == 1
  }
}

test "work that's undone can be redone with no keyboard" {
  set_time_limit(8m)
  tab = open_street()
  tab.click("Draw")
  drag(tab, [(0, 20), (0, 60)])
  expect tab.is_disabled("Redo")
  tab.click("Undo")
  tab.click("Redo")
  wait(1s)
  develop(tab)
  expect color_at(tab, 0, 40).is_glowing() and tab.is_disabled("Redo")
}

test "Ctrl+Z undoes while the pencil is held still, with no complaint about the line" {
  set_time_limit(8m)
  tab = open_street()
  tab.click("Draw")
  drag(tab, [(0, 20), (0, 60)])
  point_at(tab, -10, 20)
  tab.pointer_down()
  tab.press("ctrl+z")
  expect tab.is_disabled("Undo") and not tab.is_disabled("Redo")

  point_at(tab, -10, 60)
  tab.pointer_up()
  expect burning_tubes(tab) == 5 and not tab.is_visible("Drag farther to draw a tube.")
  tab.click("Redo")
  expect burning_tubes(tab) == 6
}

test "Redo outlasts a pull that's taken back, and lines that are refused with their reasons" {
  set_time_limit(8m)
  tab = open_dark_line()
  drag(tab, [(20, 70), (140, 70)])
  tab.click("Undo")
  drag(tab, [(136.5, 45), (143.5, 45)])
  wait(50ms)
  expect tab.is_visible("Drag farther to draw a tube.")

  drag(tab, List.filled_by(10, k => (10 + F32(k % 2) * 140, 5 + F32(k) * 3)))
  wait(50ms)
  expect tab.is_visible("That would make the tube too long to light.")

  tab.click("Bend")
  drag(tab, [(80, 45), (80, 30), (80, 45)])
  wait(50ms)
  tab.click("Redo")
  tab.click("Power")
  expect burning_tubes(tab) == 2
}

test "on a phone, the help opens at its top" {
  set_time_limit(8m)
  tab = open_street()
  tab.resize(320, 568)
  tab.click("Help")
  expect tab.bounding_box(css("dialog h2")).y > 0
}
