import test_tabs { becomes_true, css, open_tab, role, wait }
import ./helpers/pages {
  Work, burning_tubes, color_at, develop, do_work, dock_top, drag, flasher_lamps, has_halo, hold,
  intake_by_second, is_outlined, meter_figures, on_screen, open_dark_line, open_street, point_at,
  press_again, reload, use_on_cup,
}
import ./rules/tube { ticks_per_second }
import ./stage
import ./tools/bench { Tool }
import ./world { World }

with test_tabs

test "the sign starts dark, and then each tube glows in its gas's color" {
  set_time_limit(8m)
  tab = open_street()
  wait(100ms)
  develop(tab)

  // Dark glass still shows against the wall.
  expect not color_at(tab, 30, 55).is_glowing()
  expect color_at(tab, 30, 55).b > color_at(tab, 30, 60).b + 30

  wait(3s)
  develop(tab)
  (cup, arrow) = (color_at(tab, 34, 79), color_at(tab, 143, 75))
  expect cup.is_glowing() and cup.b > cup.r + 20
  expect arrow.is_glowing() and arrow.r > arrow.b + 20

  // Between the saucer and the handle, the glass is painted.
  expect not color_at(tab, 51.5, 77).is_glowing()

  // The wall and the pavement take the color of the nearest tube, and the far wall stays dark.
  (behind_cup, behind_word) = (color_at(tab, 34, 66), color_at(tab, 82, 21))
  expect behind_cup.b > behind_cup.r + 20 and not behind_cup.is_glowing()
  expect behind_word.r > behind_word.b + 20 and not behind_word.is_glowing()
  expect color_at(tab, -15, 2).level() < 40

  reflection = color_at(tab, 34, 96)
  expect reflection.b > reflection.r + 30
}

test "a browser with no GPU is told what the page needs" {
  tab = open_tab("/")
  wait(100ms)
  expect tab.is_visible("This page needs WebGPU.")
}

test "each tube hangs from a supply, by a red clip and a blue one" {
  set_time_limit(8m)
  tab = open_street()
  wait(3s)
  develop(tab)
  (anode, cathode) = (color_at(tab, 10.7, 81), color_at(tab, 51.3, 55))
  expect anode.r > anode.g + 40 and cathode.b > cathode.g + 20 and not cathode.is_glowing()

  // Only the plus has an upright stroke.
  expect color_at(tab, 12, 80.5).g > 150 and color_at(tab, 50, 54.4).g < 100

  // At 30 milliamps, half of the lamps in the cup's meter are lit.
  expect color_at(tab, 34.6, -4).r > 150 and color_at(tab, 37, -4).r < 70
}

test "a finger on one side of the arrow's braid sends the glow to the other" {
  set_time_limit(8m)
  tab = open_street()
  wait(1s)
  point_at(tab, 127, 68)
  tab.pointer_down()
  wait(3s)
  develop(tab)
  expect not color_at(tab, 132.5, 70).is_glowing() and color_at(tab, 127.5, 81.6).is_glowing()

  // The ring around the finger is pale blue, where the wall is yellow.
  ring = color_at(tab, 127, 64)
  expect ring.b > ring.r

  point_at(tab, 127.5, 81.6)
  wait(3s)
  develop(tab)
  expect color_at(tab, 132.5, 70).is_glowing() and not color_at(tab, 133.5, 79).is_glowing()
}

test "the glass beyond a moved electrode goes dark" {
  set_time_limit(8m)
  tab = open_street()
  drag(tab, [(50, 55), (30, 70), (15, 57)])
  wait(4s)
  develop(tab)
  expect color_at(tab, 34, 79).is_glowing() and not color_at(tab, 30, 55).is_glowing()
}

test "the meter counts the supply's current, and the switch stops it" {
  set_time_limit(8m)
  tab = open_street()
  wait(1s)
  tab.type("Current limit", "20")
  expect tab.is_visible("20 mA")
  wait(1s)
  before = meter_figures(tab)
  wait(1s)
  [entered, left, stored] = meter_figures(tab) else panic("the meter has three figures")

  // Five tubes take 20 milliamps each, and a frame's worth is 2 millicoulombs.
  expect 98 <= entered - before[0] <= 102
  expect entered == left + stored and left > stored > 0

  tab.click("Power")
  wait(100ms)
  stopped = meter_figures(tab)
  wait(3s)
  develop(tab)
  expect meter_figures(tab)[0] == stopped[0] and meter_figures(tab)[2] < stopped[2]
  expect not color_at(tab, 34, 79).is_glowing()
}

test "the meter gains a figure for what's cut away, which holds still and fits a phone" {
  set_time_limit(8m)
  tab = open_street()
  tab.click("Cut")
  wait(2s)
  expect meter_figures(tab).size == 3
  drag(tab, [(12, 81), (34, 85), (56, 81)])
  wait(50ms)
  [entered, left, stored, cut_away] = meter_figures(tab) else panic("the meter has four figures")
  expect entered > 300 and cut_away > 0 and entered == left + stored + cut_away
  expect tab.texts(css(".meter"))
    == ["{entered} mC in = {left} out + {stored} stored + {cut_away} cut away"]

  wait(1s)
  expect meter_figures(tab)[0] > entered and meter_figures(tab)[3] == cut_away
  tab.resize(320, 568)
  shown = tab.bounding_box(css(".meter"))
  expect shown.x >= 0
    and shown.x + shown.width <= 320
    and not tab.overflows_horizontally(css(".meter"))

  tab.click("Undo")
  expect meter_figures(tab).size == 3
}

test "a drawn line is hot glass until it's let go, and then a tube of the chosen gas" {
  set_time_limit(8m)
  tab = open_street()
  tab.click("Draw")
  tab.click("Argon")
  expect tab.is_visible("Draw a tube. Start and stop on another one to give it a branch.")
  point_at(tab, 0, 20)
  tab.pointer_down()
  point_at(tab, 0, 60)
  develop(tab)
  hot = color_at(tab, 0, 57)
  expect hot.is_glowing() and hot.r > hot.b + 40

  tab.pointer_up()
  wait(1s)
  develop(tab)
  lit = color_at(tab, 0.5, 40)
  expect lit.is_glowing() and lit.b > lit.r and lit.r > lit.g

  drag(tab, [(-10, 20)])
  wait(50ms)
  expect tab.is_visible("Drag farther to draw a tube.")
}

test "filling changes one tube's color, and pumping puts it out" {
  set_time_limit(8m)
  tab = open_street()
  tab.click("Neon")
  expect tab.is_visible("Hold on a tube to let the chosen gas in.")
  hold(tab, 34, 79, 2s)
  develop(tab)
  (cup, arrow) = (color_at(tab, 30, 55), color_at(tab, 143, 75))
  expect cup.is_glowing() and cup.r > cup.g + 20 and arrow.g > 235

  tab.click("Pump")
  hold(tab, 34, 79, 4s)
  develop(tab)
  expect not color_at(tab, 30, 55).is_glowing() and color_at(tab, 143, 75).is_glowing()
}

test "a bent tube glows in its new place, and a cut one goes out" {
  set_time_limit(8m)
  tab = open_street()
  tab.click("Bend")
  drag(tab, [(30, 55), (30, 65)])
  tab.click("Cut")
  drag(tab, [(143, 72), (143, 78)])
  wait(8s)
  develop(tab)
  expect color_at(tab, 30, 65).is_glowing() and not color_at(tab, 30, 55).is_glowing()
  expect not color_at(tab, 148, 79.5).is_glowing()
}

test "another sign can be hung, and a word spelled on a bare wall" {
  set_time_limit(8m)
  tab = open_street()
  tab.click("Signs")
  tab.click("Thunderstorm")
  wait(3s)
  develop(tab)
  cloud = color_at(tab, 50, 28)
  expect cloud.is_glowing() and cloud.b > cloud.g and tab.is_visible("35 mA")

  tab.click("Signs")
  tab.click("A bare wall")
  tab.click("Krypton")
  tab.click("Spell a word")
  tab.type("Word", "i")
  tab.click("Bend it in krypton")
  wait(1s)
  develop(tab)
  letter = color_at(tab, 80, 45)
  expect letter.is_glowing() and letter.g > letter.r and color_at(tab, 50, 28).level() < 60
}

test "keys choose tools, undo a change and open the help" {
  set_time_limit(8m)
  tab = open_street()
  tab.press("c")
  expect tab.attribute("Cut", "aria-pressed") == "true" and tab.is_disabled("Undo")
  drag(tab, [(34, 70), (34, 88)])
  wait(50ms)
  expect not tab.is_disabled("Undo")
  tab.press("ctrl+z")
  wait(3s)
  develop(tab)
  expect color_at(tab, 34, 79).is_glowing() and tab.is_disabled("Undo")

  tab.press("?")
  expect tab.has_text(
    css("dialog"),
    "Dark gas lights when the voltage across it passes its threshold.",
  )
  tab.click("Back to the sign")
  expect tab.count(css("dialog")) == 0
}

test "a moth is drawn where the world says that it has flown to" {
  set_time_limit(8m)
  tab = open_street()
  tab.click("Signs")
  tab.click("A bare wall")
  wait(3s)
  develop(tab)
  var world = World()
  world.apply(:hang(:bare))
  for _ in 0..3 * ticks_per_second { world.tick() }

  // The page may be a frame ahead or behind, so this looks at a few places around the moth.
  moth = world.swarm[3].at
  brightest = [(-0.9, 0.0), (0.9, 0.0), (0.0, -0.9), (0.0, 0.9)]
    .map(((x, y)) => color_at(tab, moth.x + F32(x), moth.y + F32(y)).g)
    .max()
  expect (brightest else 0) > 110 and color_at(tab, moth.x - 5, moth.y).g < 60
}

test "the view of the charge is red by the anode and blue by the cathode" {
  set_time_limit(8m)
  tab = open_street()
  tab.click("Show the charge")
  wait(4s)
  develop(tab)
  (high, low) = (color_at(tab, 18, 83.1), color_at(tab, 44, 55))
  expect high.r > high.b + 30 and low.b > low.r + 30

  // The light is broken into beads, which are two units apart.
  along = List.filled_by(7, k => color_at(tab, 40 + F32(k) * 0.3, 55).g)
  expect (along.max() else 0) - (along.min() else 0) > 60
}

test "the controls fit a phone, and the sign outlasts the loss of the GPU" {
  set_time_limit(8m)
  tab = open_street()
  tab.click("Draw")
  drag(tab, [(0, 20), (0, 60)])
  wait(1s)
  tab.lose_gpu()
  wait(3s)
  expect tab.is_visible("This page needs WebGPU.")
  wait(5s)
  develop(tab)
  expect color_at(tab, 0, 40).is_glowing()

  tab.resize(360, 700)
  dock = tab.bounding_box(css(".dock"))
  expect dock.x >= 0 and dock.x + dock.width <= 360 and dock.y > 520
}

test "a lead that's pulled off the glass follows the pointer, on a blue cable" {
  set_time_limit(8m)
  tab = open_street()
  point_at(tab, 50, 55)
  tab.pointer_down()
  point_at(tab, -5, 40)
  wait(100ms)
  develop(tab)
  expect color_at(tab, -3.6, 40).b > 150

  // The cable sags from (37.4, -2.2) toward (31, 52.7), and is level here, clear of the steam.
  cable = [-0.2, 0.0, 0.2].map(y => color_at(tab, 8.2, 42.4 + F32(y)).b).max()
  expect (cable else 0) > 110 and color_at(tab, 8.2, 45).b < 110
}

test "the pencil marks where it would weld" {
  set_time_limit(8m)
  tab = open_street()
  tab.click("Draw")
  point_at(tab, 30, 53)
  wait(100ms)
  develop(tab)

  // The nearest cell is at (30.6, 55), and the ring's radius is 2.2.
  ring = color_at(tab, 30.6, 57.2)
  expect ring.r > 130 and ring.r > ring.b + 30
}

test "work that's undone can be redone with no keyboard" {
  set_time_limit(8m)
  tab = open_street()
  tab.click("Draw")
  drag(tab, [(0, 20), (0, 60)])
  expect tab.is_disabled("Redo")
  tab.click("Undo")
  tab.click("Redo")
  wait(1s)
  develop(tab)
  expect color_at(tab, 0, 40).is_glowing() and tab.is_disabled("Redo")
}

test "Ctrl+Z undoes while the pencil is held still, with no complaint about the line" {
  set_time_limit(8m)
  tab = open_street()
  tab.click("Draw")
  drag(tab, [(0, 20), (0, 60)])
  point_at(tab, -10, 20)
  tab.pointer_down()
  tab.press("ctrl+z")
  expect tab.is_disabled("Undo") and not tab.is_disabled("Redo")

  point_at(tab, -10, 60)
  tab.pointer_up()
  expect burning_tubes(tab) == 5 and not tab.is_visible("Drag farther to draw a tube.")
  tab.click("Redo")
  expect burning_tubes(tab) == 6
}

table control_for(shortcut: Str) -> Str? {
  "Next gas"        => "Neon"
  "Power on or off" => "Power"
  else              => none
}

test "every shortcut in the help has a button too" {
  set_time_limit(8m)
  tab = open_street()
  tab.click("Help")
  shortcuts = tab.texts(css(".shortcuts dt"))
  tab.click("Back to the sign")
  expect shortcuts.has("Undo")
  for shortcut in shortcuts {
    expect tab.count(role(:button, control_for(shortcut) else shortcut)) == 1
  }
}

test "on a small phone that's turned sideways, the controls leave the wall clear" {
  set_time_limit(8m)
  expect dock_top(open_street(), 568, 320) >= stage.ground_y - 2
}

test "the controls leave the wall clear, in a window of any size from a small phone's up" {
  set_time_limit(8m)
  tab = open_street()
  for width in [
    320, 400, 480, 521, 568, 667, 740, 800, 844, 876, 921, 991, 1026, 1241, 1391, 1468,
  ] {
    for height in [320, 360, 400, 480, 481, 720] {
      if max(width, height) >= 480 { expect dock_top(tab, width, height) >= stage.ground_y - 2 }
    }
  }
}

test "every tool's button is in view on a small phone, and has its name on a laptop" {
  set_time_limit(8m)
  tab = open_street()
  for (width, height, least_width) in [(320, 568, 28.0), (1280, 720, 50.0)] {
    tab.resize(width, height)
    for tool in Tool.all {
      button = tab.bounding_box(toolbox.label_of(tool))
      expect button.x >= 0 and button.x + button.width <= F64(width) and button.width > least_width
    }
  }
}

test "while the GPU is away, the scissors don't cut a sign that can't be seen" {
  set_time_limit(8m)
  tab = open_street()
  tab.click("Cut")
  tab.lose_gpu()
  wait(3s)
  drag(tab, [(34, 70), (34, 88)])
  wait(5s)
  expect tab.is_disabled("Undo")
}

test "no tool takes hold while there's no picture, and each does once it's back" {
  set_time_limit(8m)
  tab = open_street()
  tab.lose_gpu(missing_for: 3s)
  wait(100ms)
  for tool in Tool.all { use_on_cup(tab, tool) }
  expect becomes_true(10s, () => tab.count(css(".dock")) == 1 and meter_figures(tab)[0] > 50)
  expect tab.is_disabled("Undo")

  for tool in Tool.all {
    use_on_cup(tab, tool)
    expect not tab.is_disabled("Undo")
    tab.click("Undo")
  }
}

// The keyboard's cursor starts in the middle, at (80, 52). An arrow moves it 2, or 10 with Shift.
test "a tube can be drawn with only a keyboard" {
  set_time_limit(8m)
  tab = open_street()
  tab.press("tab")
  expect tab.is_focused(css("canvas"))
  tab.press("d")
  press_again(tab, "shift+left", 8)
  tab.key_down("space")
  press_again(tab, "up", 10)
  tab.key_up("space")
  wait(1s)
  develop(tab)
  lit = color_at(tab, 0.5, 40)
  expect lit.is_glowing() and lit.b > lit.r and not color_at(tab, 0, 28).is_glowing()

  mark = tab.bounding_box(css(".crosshair"))
  (across, down) = on_screen(0, 32)
  expect (mark.x + mark.width / 2 - across).abs() < 1
    and (mark.y + mark.height / 2 - down).abs() < 1
}

test "every tool works from the keyboard" {
  set_time_limit(8m)
  tab = open_street()

  // This puts the cursor by the + clip of the green words, at (74.4, 54.5).
  tab.focus(css("canvas"))
  press_again(tab, "left", 3)
  for tool in Tool.all {
    tab.press(toolbox.key_of(tool))
    tab.key_down("space")
    wait(50ms)
    tab.press("shift+up")
    tab.key_up("space")
    expect not tab.is_disabled("Undo")
    tab.press("shift+down")
    tab.press("ctrl+z")
    expect tab.is_disabled("Undo")
  }
}

test "the keyboard and the mouse can't take the tool from each other, and Tab lets go of it" {
  set_time_limit(8m)
  tab = open_street()
  tab.press_in(css("canvas"), "d")
  tab.key_down("space")
  tab.press("shift+up")
  drag(tab, [(0, 20), (0, 60)])
  expect tab.is_disabled("Undo")
  tab.press("tab")
  expect not tab.is_disabled("Undo")
  tab.key_up("space")
  tab.click("Undo")

  point_at(tab, 0, 20)
  tab.pointer_down()
  point_at(tab, 0, 60)
  tab.press("shift+left")
  tab.press("space")
  expect tab.is_disabled("Undo")
  tab.pointer_up()
  wait(1s)
  develop(tab)
  expect color_at(tab, 0, 40).is_glowing() and not color_at(tab, -8, 60).is_glowing()
}

test "a drawn tube is still there after a reload" {
  set_time_limit(8m)
  tab = open_street()
  tab.click("Draw")
  drag(tab, [(0, 20), (0, 60)])
  reload(tab)
  wait(1s)
  develop(tab)
  lit = color_at(tab, 0.5, 40)
  expect lit.is_glowing() and lit.b > lit.r and lit.r > lit.g
}

test "each way to change the sign outlasts a reload" {
  set_time_limit(8m)
  tab = open_street()
  counts = [6, 5, 4, 5, 5, 6, 5]
  for k, work in Work.all {
    do_work(tab, work)
    reload(tab)
    expect burning_tubes(tab) == counts[k]
  }
}

test "two tabs work on one sign, and neither loses what the other has made" {
  set_time_limit(8m)
  (first, second) = (open_street(), open_street())
  second.hide()
  do_work(first, :draw)
  second.show()
  do_work(second, :spell)
  expect burning_tubes(first) == 7
  first.click("Undo")
  expect burning_tubes(second) == 6
}

test "a saved sign that can't be read gives way to the diner, and a bare wall stays bare" {
  set_time_limit(8m)
  tab = open_street()
  for (text, count) in [("[", 5), (`{"tubes":[{"cells":[],"links":[]}]}`, 5), (`{"tubes":[]}`, 0)] {
    tab.store(:local, "sign", text, is_heard: false)
    reload(tab)
    expect burning_tubes(tab) == count
  }
}

test "the field for a word doesn't drop the end of a long one" {
  set_time_limit(8m)
  tab = open_street()
  tab.click("Spell a word")
  tab.type("Word", "Open 24 hours a day")
  expect tab.value("Word") == "Open 24 hours a day"
}

test "a word that can't be bent is refused, with the reason" {
  set_time_limit(8m)
  tab = open_street()
  reasons = [
    ("Café!", "The shop has no pattern for “é”. Use A to Z, 0 to 9 and apostrophes."),
    ("'", "A word needs a letter or a digit."),
    ("Open 24 hours a day", "The shop bends at most 14 characters at a time."),
  ]

  for (word, reason) in reasons {
    tab.click("Spell a word")
    tab.type("Word", word)
    tab.press("enter")
    wait(50ms)
    expect tab.is_visible(reason) and tab.is_disabled("Undo")
  }
}

test "Clip puts − clips on, and says why it won't put on a ninth" {
  set_time_limit(8m)
  tab = open_street()
  tab.press("d")
  drag(tab, [(0, 5), (0, 85)])
  tab.press("k")
  expect tab.attribute("Clip", "aria-pressed") == "true"
  expect tab.has_text(css(".captions"), "Press the glass to put another − clip on it")
  refusal = "A tube can have at most 8 − clips. Take one off first."
  for k in 0..7 { drag(tab, [(0, 25 + F32(k) * 8)]) }
  wait(50ms)
  expect not tab.is_visible(refusal)

  drag(tab, [(0, 15)])
  wait(1s)
  develop(tab)
  expect tab.is_visible(refusal)
  expect color_at(tab, 0, 15).is_glowing() and not color_at(tab, 0, 37).is_glowing()
  for y in [F32(33), 73] {
    expect color_at(tab, 1.4, y).b > color_at(tab, 1.4, y).r + 80
  }
}

test "a flashing tree starts from its first beat after a reload, and is the same in a second tab" {
  set_time_limit(32m)
  tab = open_street()
  tab.click("Signs")
  tab.click("A bare wall")
  tab.click("Krypton")
  drag(tab, [(35, 85), (35, 10)])
  tips: List<(F32, F32)> = [(10, 45), (60, 35), (15, 25), (55, 15)]
  for k, tip in tips { drag(tab, [(35, 65 - F32(k) * 10), tip]) }
  tab.click("Clip")
  for tip in tips { drag(tab, [tip]) }
  tab.click("Flash")
  drag(tab, [(35, 75)])
  wait(2500ms)

  reload(tab)
  expect intake_by_second(tab, 7) == [15, 15, 15, 15, 15, 0, 15]

  second = open_street()
  wait(800ms)
  develop(second)
  expect color_at(second, 22.5, 55).is_glowing() and not color_at(second, 35, 30).is_glowing()

  // The first tab follows a change that's made in the second.
  second.press("k")
  for tip in tips[1..] { drag(second, [tip]) }
  expect intake_by_second(tab, 4) == [15, 15, 0, 15]
}

test "a sign that was saved before there were flashers opens, and burns steadily" {
  set_time_limit(8m)
  tab = open_street()
  cell = `{"at":{"x":1,"y":2},"mix":{"amounts":[1000000,0,0,0,0,0]},"is_painted":false}`
  tube = `{"cells":[` + "{cell},{cell}" + `],"links":[{"a":0,"b":1}],"anode":0,"cathode":1}`
  tab.store(:local, "sign", `{"tubes":[` + tube + "]}", is_heard: false)
  reload(tab)
  expect intake_by_second(tab, 6) == List.filled(6, 15) and meter_figures(tab)[2] <= 1
}

test "a ring shows which − clip has the beat, and the supply shows its flasher's setting" {
  set_time_limit(8m)
  tab = open_street()
  tab.click("Signs")
  tab.click("A bare wall")
  tab.click("Neon")
  drag(tab, [(18, 45), (138, 45)])
  tab.press("k")
  drag(tab, [(60, 45)])
  tab.press("l")
  expect tab.has_text(css(".captions"), "Press a tube to make it flash quickly")
  drag(tab, [(80, 45)])
  for halos in [[true, false], [false, true], [false, false]] {
    wait(500ms)
    develop(tab)
    expect [has_halo(tab, 60), has_halo(tab, 138)] == halos and flasher_lamps(tab) == [true, false]
    wait(465ms)
  }

  for (halo, lamps) in [(true, [true, true]), (false, [false, false])] {
    drag(tab, [(80, 45)])
    wait(1500ms)
    develop(tab)
    expect has_halo(tab, 60) == halo and not has_halo(tab, 138) and flasher_lamps(tab) == lamps
  }

  tab.click("Help")
  expect tab.has_text(css("dialog"), "Clip puts up to eight − clips on a tube")
  expect tab.has_text(css("dialog"), "The clip whose beat it is has a white ring.")
}

test "on a phone, the help opens at its top" {
  set_time_limit(8m)
  tab = open_street()
  tab.resize(320, 568)
  tab.click("Help")
  expect tab.bounding_box(css("dialog h2")).y > 0
}

test "an outline follows Copy, and becomes a tube that outlasts undo, redo and a reload" {
  set_time_limit(8m)
  tab = open_dark_line()
  tab.click("Argon")
  tab.click("Copy")
  point_at(tab, 50, 45)
  tab.pointer_down()
  point_at(tab, 55, 65)
  develop(tab)
  expect [22, 26, 85, 144, 148].map(x => is_outlined(tab, F32(x), 65))
    == [false, true, true, true, false]

  tab.pointer_up()
  develop(tab)
  expect not is_outlined(tab, 85, 65)
  tab.click("Power")
  wait(2s)
  develop(tab)
  lit = color_at(tab, 85, 65.5)
  expect lit.is_glowing() and lit.r > lit.b + 20

  tab.click("Undo")
  expect burning_tubes(tab) == 1
  tab.click("Redo")
  reload(tab)
  expect burning_tubes(tab) == 2
}

test "Copy has a key, a hint and help, and two steps of an arrow key are enough for a saved copy" {
  set_time_limit(8m)
  tab = open_dark_line()
  tab.press_in(css("canvas"), "y")
  expect tab.attribute("Copy", "aria-pressed") == "true"
  expect tab.has_text(css(".captions"), "Press a tube and drag its outline away.")
  for steps in [2, 1] {
    tab.key_down("space")
    press_again(tab, "left", steps)
    tab.key_up("space")
    wait(50ms)
    expect tab.is_visible("Drag the copy farther from its tube.") == (steps == 1)
  }

  reload(tab)
  expect burning_tubes(tab) == 2
  tab.click("Help")
  expect tab.has_text(css("dialog"), "Copy drags an outline off a tube")
}

test "Copy says so when the wall has no room" {
  set_time_limit(8m)
  tab = open_dark_line()
  tab.click("Copy")
  for k in 1..=26 {
    drag(tab, [(50, 45), (50, 55 + F32(k))])
    wait(20ms)
    expect tab.is_visible("The wall is full. Cut some glass away first.") == (k == 26)
  }
}

test "a tap with Cut on the bricks high above a sign, on a phone, leaves it whole" {
  set_time_limit(8m)
  tab = open_street()
  tab.resize(390, 844)
  for button in ["Signs", "Thunderstorm", "Cut"] { tab.click(button) }
  wait(50ms)
  hung = tab.stored(:local, "sign")

  // The cloud's top is at about 300 pixels.
  for y in [40.0, 300.0] {
    tab.point_at(css("canvas"), 195.0, y)
    tab.pointer_down()
    tab.pointer_up()
    wait(50ms)
    expect (tab.stored(:local, "sign") == hung) == (y == 40.0)
  }
}

test "Redo outlasts a pull that's taken back, and lines that are refused with their reasons" {
  set_time_limit(8m)
  tab = open_dark_line()
  drag(tab, [(20, 70), (140, 70)])
  tab.click("Undo")
  drag(tab, [(136.5, 45), (143.5, 45)])
  wait(50ms)
  expect tab.is_visible("Drag farther to draw a tube.")

  drag(tab, List.filled_by(10, k => (10 + F32(k % 2) * 140, 5 + F32(k) * 3)))
  wait(50ms)
  expect tab.is_visible("That would make the tube too long to light.")

  tab.click("Bend")
  drag(tab, [(80, 45), (80, 30), (80, 45)])
  wait(50ms)
  tab.click("Redo")
  tab.click("Power")
  expect burning_tubes(tab) == 2
}
