// Page tests of each tool, from its button to the picture.
import test_tabs { css, wait }
import ../helpers/pages {
  burning_tubes, color_at, develop, drag, hold, is_outlined, open_dark_line, open_street, point_at,
  press_again, reload,
}

with test_tabs

test "a drawn line is hot glass until it's let go, and then a tube of the chosen gas" {
  set_time_limit(8m)
  tab = open_street()
  tab.click("Draw")
  tab.click("Argon")
  expect tab.is_visible("Draw a tube. Start and stop on another one to give it a branch.")
  point_at(tab, 0, 20)
  tab.pointer_down()
  point_at(tab, 0, 60)
  develop(tab)
  hot = color_at(tab, 0, 57)
  expect hot.is_glowing() and hot.r > hot.b + 40

  tab.pointer_up()
  wait(1s)
  develop(tab)
  lit = color_at(tab, 0.5, 40)
  expect lit.is_glowing() and lit.b > lit.r and lit.r > lit.g

  drag(tab, [(-10, 20)])
  wait(50ms)
  expect tab.is_visible("Drag farther to draw a tube.")
}

test "a bent tube glows in its new place, and a cut one goes out" {
  set_time_limit(8m)
  tab = open_street()
  tab.click("Bend")
  drag(tab, [(30, 55), (30, 65)])
  tab.click("Cut")
  drag(tab, [(143, 72), (143, 78)])
  wait(8s)
  develop(tab)
  expect color_at(tab, 30, 65).is_glowing() and not color_at(tab, 30, 55).is_glowing()
  expect not color_at(tab, 148, 79.5).is_glowing()
}

test "a tap with Cut on the bricks high above a sign, on a phone, leaves it whole" {
  set_time_limit(8m)
  tab = open_street()
  tab.resize(390, 844)
  for button in ["Signs", "Thunderstorm", "Cut"] { tab.click(button) }
  wait(50ms)
  hung = tab.stored(:local, "sign")

  // The cloud's top is at about 300 pixels.
  for y in [40.0, 300.0] {
    tab.point_at(css("canvas"), 195.0, y)
    tab.pointer_down()
    tab.pointer_up()
    wait(50ms)
    expect (tab.stored(:local, "sign") == hung) == (y == 40.0)
  }
}

test "filling changes one tube's color, and pumping puts it out" {
  set_time_limit(8m)
  tab = open_street()
  tab.click("Neon")
  expect tab.is_visible("Hold on a tube to let the chosen gas in.")
  hold(tab, 34, 79, 2s)
  develop(tab)
  (cup, arrow) = (color_at(tab, 30, 55), color_at(tab, 143, 75))
  expect cup.is_glowing() and cup.r > cup.g + 20 and arrow.g > 235

  tab.click("Pump")
  hold(tab, 34, 79, 4s)
  develop(tab)
  expect not color_at(tab, 30, 55).is_glowing() and color_at(tab, 143, 75).is_glowing()
}

test "Clip puts − clips on, and says why it won't put on a ninth" {
  set_time_limit(8m)
  tab = open_street()
  tab.press("d")
  drag(tab, [(0, 5), (0, 85)])
  tab.press("k")
  expect tab.attribute("Clip", "aria-pressed") == "true"
  expect tab.has_text(css(".captions"), "Press the glass to put another − clip on it")
  refusal = "A tube can have at most 8 − clips. Take one off first."
  for k in 0..7 { drag(tab, [(0, 25 + F32(k) * 8)]) }
  wait(50ms)
  expect not tab.is_visible(refusal)

  drag(tab, [(0, 15)])
  wait(1s)
  develop(tab)
  expect tab.is_visible(refusal)
  expect color_at(tab, 0, 15).is_glowing() and not color_at(tab, 0, 37).is_glowing()
  for y in [F32(33), 73] {
    expect color_at(tab, 1.4, y).b > color_at(tab, 1.4, y).r + 80
  }
}

test "an outline follows Copy, and becomes a tube that outlasts undo, redo and a reload" {
  set_time_limit(8m)
  tab = open_dark_line()
  tab.click("Argon")
  tab.click("Copy")
  point_at(tab, 50, 45)
  tab.pointer_down()
  point_at(tab, 55, 65)
  develop(tab)
  expect [22, 26, 85, 144, 148].map(x => is_outlined(tab, F32(x), 65))
    == [false, true, true, true, false]

  tab.pointer_up()
  develop(tab)
  expect not is_outlined(tab, 85, 65)
  tab.click("Power")
  wait(2s)
  develop(tab)
  lit = color_at(tab, 85, 65.5)
  expect lit.is_glowing() and lit.r > lit.b + 20

  tab.click("Undo")
  expect burning_tubes(tab) == 1
  tab.click("Redo")
  reload(tab)
  expect burning_tubes(tab) == 2
}

test "Copy has a key, a hint and help, and two steps of an arrow key are enough for a saved copy" {
  set_time_limit(8m)
  tab = open_dark_line()
  tab.press_in(css("canvas"), "y")
  expect tab.attribute("Copy", "aria-pressed") == "true"
  expect tab.has_text(css(".captions"), "Press a tube and drag its outline away.")
  for steps in [2, 1] {
    tab.key_down("space")
    press_again(tab, "left", steps)
    tab.key_up("space")
    wait(50ms)
    expect tab.is_visible("Drag the copy farther from its tube.") == (steps == 1)
  }

  reload(tab)
  expect burning_tubes(tab) == 2
  tab.click("Help")
  expect tab.has_text(css("dialog"), "Copy drags an outline off a tube")
}

test "Copy says so when the wall has no room" {
  set_time_limit(8m)
  tab = open_dark_line()
  tab.click("Copy")
  for k in 1..=26 {
    drag(tab, [(50, 45), (50, 55 + F32(k))])
    wait(20ms)
    expect tab.is_visible("The wall is full. Cut some glass away first.") == (k == 26)
  }
}
