// Page tests of what the controls choose together, and of working the tools from the keyboard.
import test_tabs { css, wait }
import ./helpers/pages {
  are_chosen, color_at, develop, drag, on_screen, open_street, point_at, press_again,
}
import ./panel/toolbox

with test_tabs

test "a gas picks a tool that uses it, and a ready-made sign sets the supply and the tool" {
  set_time_limit(8m)
  tab = open_street()
  tab.resize(1280, 720)
  expect are_chosen(tab, ["Argon"])
  tab.click("Cut")
  tab.press("g")
  expect are_chosen(tab, ["Helium", "Fill"])
  tab.click("Draw")
  tab.press("g")
  expect are_chosen(tab, ["Neon", "Draw"])

  tab.click("Power")
  expect not are_chosen(tab, ["Power"])
  for button in ["Signs", "Tattoo parlor"] { tab.click(button) }
  expect are_chosen(tab, ["Power", "Touch"]) and tab.is_visible("70 mA")
  tab.click("Undo")
  expect tab.is_disabled("Undo") and tab.is_visible("70 mA")
  for button in ["Signs", "A bare wall"] { tab.click(button) }
  expect are_chosen(tab, ["Draw"]) and tab.is_visible("30 mA")
}

// The keyboard's cursor starts in the middle, at (80, 52). An arrow moves it 2, or 10 with Shift.
test "a tube can be drawn with only a keyboard" {
  set_time_limit(8m)
  tab = open_street()
  tab.press("tab")
  expect tab.is_focused(css("canvas"))
  tab.press("d")
  press_again(tab, "shift+left", 8)
  tab.key_down("space")
  press_again(tab, "up", 10)
  tab.key_up("space")
  wait(1s)
  develop(tab)
  lit = color_at(tab, 0.5, 40)
  expect lit.is_glowing() and lit.b > lit.r and not color_at(tab, 0, 28).is_glowing()

  mark = tab.bounding_box(css(".crosshair"))
  (across, down) = on_screen(0, 32)
  expect (mark.x + mark.width / 2 - across).abs() < 1
    and (mark.y + mark.height / 2 - down).abs() < 1
}

test "every tool works from the keyboard" {
  set_time_limit(8m)
  tab = open_street()

  // This puts the cursor by the + clip of the green words, at (74.4, 54.5).
  tab.focus(css("canvas"))
  press_again(tab, "left", 3)
  for tool in Tool.all {
    tab.press(toolbox.key_of(tool))
    tab.key_down("space")
    wait(50ms)
    tab.press("shift+up")
    tab.key_up("space")
    expect not tab.is_disabled("Undo")
    tab.press("shift+down")
    tab.press("ctrl+z")
    expect tab.is_disabled("Undo")
  }
}

test "the keyboard and the mouse can't take the tool from each other, and Tab lets go of it" {
  set_time_limit(8m)
  tab = open_street()
  tab.press_in(css("canvas"), "d")
  tab.key_down("space")
  tab.press("shift+up")
  drag(tab, [(0, 20), (0, 60)])
  expect tab.is_disabled("Undo")
  tab.press("tab")
  expect not tab.is_disabled("Undo")
  tab.key_up("space")
  tab.click("Undo")

  point_at(tab, 0, 20)
  tab.pointer_down()
  point_at(tab, 0, 60)
  tab.press("shift+left")
  tab.press("space")
  expect tab.is_disabled("Undo")
  tab.pointer_up()
  wait(1s)
  develop(tab)
  expect color_at(tab, 0, 40).is_glowing() and not color_at(tab, -8, 60).is_glowing()
}
