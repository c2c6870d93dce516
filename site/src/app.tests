// Page tests of README.md's first sign, losing the GPU, fitting the window, and keeping the sign
// between visits.
import test_tabs { becomes_true, css, open_tab, wait }
import ./helpers/pages {
  Work, burning_tubes, color_at, develop, do_work, dock_top, drag, intake_by_second, meter_figures,
  open_street, point_at, reload, use_on_cup,
}
import ./stage
import ./tools/bench { Tool }

with test_tabs

test "README.md's first sign works as it's shown" {
  set_time_limit(8m)
  tab = open_street()
  for button in ["Signs", "A bare wall", "Neon"] { tab.click(button) }
  drag(tab, [(20, 65), (140, 65)])
  wait(1s)
  tab.click("Argon")
  drag(tab, [(50, 65), (55, 25), (80, 15), (105, 25), (110, 65)])
  wait(4s)
  develop(tab)
  line = color_at(tab, 80, 65.5)
  expect line.is_glowing() and line.r > line.b + 20 and not color_at(tab, 53, 45).is_glowing()

  tab.click("Touch")
  point_at(tab, 80, 65)
  tab.pointer_down()
  wait(4s)
  develop(tab)
  arch = color_at(tab, 53, 45)
  expect arch.is_glowing() and arch.b > arch.g + 20 and not color_at(tab, 95, 65).is_glowing()

  tab.pointer_up()
  wait(2s)
  develop(tab)
  expect color_at(tab, 95, 65).is_glowing()
}

test "a browser with no GPU is told what the page needs" {
  tab = open_tab("/")
  wait(100ms)
  expect tab.is_visible("This page needs WebGPU.")
}

test "the controls fit a phone, and the sign outlasts the loss of the GPU" {
  set_time_limit(8m)
  tab = open_street()
  tab.click("Draw")
  drag(tab, [(0, 20), (0, 60)])
  wait(1s)
  tab.lose_gpu()
  wait(3s)
  expect tab.is_visible("This page needs WebGPU.")
  wait(5s)
  develop(tab)
  expect color_at(tab, 0, 40).is_glowing()

  tab.resize(360, 700)
  dock = tab.bounding_box(css(".dock"))
  expect dock.x >= 0 and dock.x + dock.width <= 360 and dock.y > 520
}

test "while the GPU is away, the scissors don't cut a sign that can't be seen" {
  set_time_limit(8m)
  tab = open_street()
  tab.click("Cut")
  tab.lose_gpu()
  wait(3s)
  drag(tab, [(34, 70), (34, 88)])
  wait(5s)
  expect tab.is_disabled("Undo")
}

test "no tool takes hold while there's no picture, and each does once it's back" {
  set_time_limit(8m)
  tab = open_street()
  tab.lose_gpu(missing_for: 3s)
  wait(100ms)
  for tool in Tool.all { use_on_cup(tab, tool) }
  expect becomes_true(10s, () => tab.count(css(".dock")) == 1 and meter_figures(tab)[0] > 50)
  expect tab.is_disabled("Undo")

  for tool in Tool.all {
    use_on_cup(tab, tool)
    expect not tab.is_disabled("Undo")
    tab.click("Undo")
  }
}

test "Undo's key works while there's no picture" {
  set_time_limit(8m)
  tab = open_street()
  tab.click("Draw")
  drag(tab, [(0, 20), (0, 60)])
  expect not tab.is_disabled("Undo")
  tab.lose_gpu()
  wait(3s)
  expect tab.is_visible("This page needs WebGPU.")
  tab.press("ctrl+z")
  wait(5s)
  expect tab.is_disabled("Undo") and not tab.is_disabled("Redo")
}

test "on a small phone that's turned sideways, the controls leave the wall clear" {
  set_time_limit(8m)
  expect dock_top(open_street(), 568, 320) >= stage.ground_y - 2
}

test "the controls leave the wall clear, in a window of any size from a small phone's up" {
  set_time_limit(8m)
  tab = open_street()
  for width in [
    320, 400, 480, 521, 568, 667, 740, 800, 844, 876, 921, 991, 1026, 1241, 1391, 1468,
  ] {
    for height in [320, 360, 400, 480, 481, 720] {
      if max(width, height) >= 480 { expect dock_top(tab, width, height) >= stage.ground_y - 2 }
    }
  }
}

test "every tool's button is in view on a small phone, and has its name on a laptop" {
  set_time_limit(8m)
  tab = open_street()
  for (width, height, least_width) in [(320, 568, 28.0), (1280, 720, 50.0)] {
    tab.resize(width, height)
    for tool in Tool.all {
      button = tab.bounding_box(toolbox.label_of(tool))
      expect button.x >= 0 and button.x + button.width <= F64(width) and button.width > least_width
    }
  }
}

test "a drawn tube is still there after a reload" {
  set_time_limit(8m)
  tab = open_street()
  tab.click("Draw")
  drag(tab, [(0, 20), (0, 60)])
  reload(tab)
  wait(1s)
  develop(tab)
  lit = color_at(tab, 0.5, 40)
  expect lit.is_glowing() and lit.b > lit.r and lit.r > lit.g
}

test "each way to change the sign outlasts a reload" {
  set_time_limit(8m)
  tab = open_street()
  counts = [6, 5, 4, 5, 5, 6, 5]
  for k, work in Work.all {
    do_work(tab, work)
    reload(tab)
    expect burning_tubes(tab) == counts[k]
  }
}

test "a flashing tree starts from its first beat after a reload, and is the same in a second tab" {
  set_time_limit(32m)
  tab = open_street()
  tab.click("Signs")
  tab.click("A bare wall")
  tab.click("Krypton")
  drag(tab, [(35, 85), (35, 10)])
  tips: List<(F32, F32)> = [(10, 45), (60, 35), (15, 25), (55, 15)]
  for k, tip in tips { drag(tab, [(35, 65 - F32(k) * 10), tip]) }
  tab.click("Clip")
  for tip in tips { drag(tab, [tip]) }
  tab.click("Flash")
  drag(tab, [(35, 75)])
  wait(2500ms)

  reload(tab)
  expect intake_by_second(tab, 7) == [15, 15, 15, 15, 15, 0, 15]

  second = open_street()
  wait(800ms)
  develop(second)
  expect color_at(second, 22.5, 55).is_glowing() and not color_at(second, 35, 30).is_glowing()

  // The first tab follows a change that's made in the second.
  second.press("k")
  for tip in tips[1..] { drag(second, [tip]) }
  expect intake_by_second(tab, 4) == [15, 15, 0, 15]
}

test "two tabs work on one sign, and neither loses what the other has made" {
  set_time_limit(8m)
  (first, second) = (open_street(), open_street())
  second.hide()
  do_work(first, :draw)
  second.show()
  do_work(second, :spell)
  expect burning_tubes(first) == 7
  first.click("Undo")
  expect burning_tubes(second) == 6
}

test "a saved sign that can't be read gives way to the diner, and a bare wall stays bare" {
  set_time_limit(8m)
  tab = open_street()
  for (text, count) in [("[", 5), (`{"tubes":[{"cells":[],"links":[]}]}`, 5), (`{"tubes":[]}`, 0)] {
    tab.store(:local, "sign", text, is_heard: false)
    reload(tab)
    expect burning_tubes(tab) == count
  }
}

test "a sign that was saved before there were flashers opens, and burns steadily" {
  set_time_limit(8m)
  tab = open_street()
  cell = `{"at":{"x":1,"y":2},"mix":{"amounts":[1000000,0,0,0,0,0]},"is_painted":false}`
  tube = `{"cells":[` + "{cell},{cell}" + `],"links":[{"a":0,"b":1}],"anode":0,"cathode":1}`
  tab.store(:local, "sign", `{"tubes":[` + tube + "]}", is_heard: false)
  reload(tab)
  expect intake_by_second(tab, 6) == List.filled(6, 15) and meter_figures(tab)[2] <= 1
}
