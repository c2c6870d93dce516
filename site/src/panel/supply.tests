// Page tests of the switch, the limit and the meter.
import test_tabs { css, wait }
import ../helpers/pages { color_at, develop, drag, meter_figures, open_street }

with test_tabs

test "the meter counts the supply's current, and the switch stops it" {
  set_time_limit(8m)
  tab = open_street()
  wait(1s)
  tab.type("Current limit", "20")
  expect tab.is_visible("20 mA")
  wait(1s)
  before = meter_figures(tab)
  wait(1s)
  [entered, left, stored] = meter_figures(tab) else panic("the meter has three figures")

  // Five tubes take 20 milliamps each, and a frame's worth is 2 millicoulombs.
  expect 98 <= entered - before[0] <= 102
  expect entered == left + stored and left > stored > 0

  tab.click("Power")
  wait(100ms)
  stopped = meter_figures(tab)
  wait(3s)
  develop(tab)
  expect meter_figures(tab)[0] == stopped[0] and meter_figures(tab)[2] < stopped[2]
  expect not color_at(tab, 34, 79).is_glowing()
}

test "the meter gains a figure for what's cut away, which holds still and fits a phone" {
  set_time_limit(8m)
  tab = open_street()
  tab.click("Cut")
  wait(2s)
  expect meter_figures(tab).size == 3
  drag(tab, [(12, 81), (34, 85), (56, 81)])
  wait(50ms)
  [entered, left, stored, cut_away] = meter_figures(tab) else panic("the meter has four figures")
  expect entered > 300 and cut_away > 0 and entered == left + stored + cut_away
  expect tab.texts(css(".meter"))
    == ["{entered} mC in = {left} out + {stored} stored + {cut_away} cut away"]

  wait(1s)
  expect meter_figures(tab)[0] > entered and meter_figures(tab)[3] == cut_away
  tab.resize(320, 568)
  shown = tab.bounding_box(css(".meter"))
  expect shown.x >= 0
    and shown.x + shown.width <= 320
    and not tab.overflows_horizontally(css(".meter"))

  tab.click("Undo")
  expect meter_figures(tab).size == 3
}
