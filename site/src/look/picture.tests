// Page tests of what's drawn.
import test_tabs { css, wait }
import ../helpers/pages { color_at, develop, drag, flasher_lamps, has_halo, open_street, point_at }
import ../rules/tube { ticks_per_second }

with test_tabs

test "the sign starts dark, and then each tube glows in its gas's color" {
  set_time_limit(8m)
  tab = open_street()
  wait(100ms)
  develop(tab)

  // Dark glass still shows against the wall.
  expect not color_at(tab, 30, 55).is_glowing()
  expect color_at(tab, 30, 55).b > color_at(tab, 30, 60).b + 30

  wait(3s)
  develop(tab)
  (cup, arrow) = (color_at(tab, 34, 79), color_at(tab, 143, 75))
  expect cup.is_glowing() and cup.b > cup.r + 20
  expect arrow.is_glowing() and arrow.r > arrow.b + 20

  // Between the saucer and the handle, the glass is painted.
  expect not color_at(tab, 51.5, 77).is_glowing()

  // The wall and the pavement take the color of the nearest tube, and the far wall stays dark.
  (behind_cup, behind_word) = (color_at(tab, 34, 66), color_at(tab, 82, 21))
  expect behind_cup.b > behind_cup.r + 20 and not behind_cup.is_glowing()
  expect behind_word.r > behind_word.b + 20 and not behind_word.is_glowing()
  expect color_at(tab, -15, 2).level() < 40

  reflection = color_at(tab, 34, 96)
  expect reflection.b > reflection.r + 30
}

test "each tube hangs from a supply, by a red clip and a blue one" {
  set_time_limit(8m)
  tab = open_street()
  wait(3s)
  develop(tab)
  (anode, cathode) = (color_at(tab, 10.7, 81), color_at(tab, 51.3, 55))
  expect anode.r > anode.g + 40 and cathode.b > cathode.g + 20 and not cathode.is_glowing()

  // Only the plus has an upright stroke.
  expect color_at(tab, 12, 80.5).g > 150 and color_at(tab, 50, 54.4).g < 100

  // At 30 milliamps, half of the lamps in the cup's meter are lit.
  expect color_at(tab, 34.6, -4).r > 150 and color_at(tab, 37, -4).r < 70
}

test "the glass beyond a moved electrode goes dark" {
  set_time_limit(8m)
  tab = open_street()
  drag(tab, [(50, 55), (30, 70), (15, 57)])
  wait(4s)
  develop(tab)
  expect color_at(tab, 34, 79).is_glowing() and not color_at(tab, 30, 55).is_glowing()
}

test "a lead that's pulled off the glass follows the pointer, on a blue cable" {
  set_time_limit(8m)
  tab = open_street()
  point_at(tab, 50, 55)
  tab.pointer_down()
  point_at(tab, -5, 40)
  wait(100ms)
  develop(tab)
  expect color_at(tab, -3.6, 40).b > 150

  // The cable sags from (37.4, -2.2) toward (31, 52.7), and is level here, clear of the steam.
  cable = [-0.2, 0.0, 0.2].map(y => color_at(tab, 8.2, 42.4 + F32(y)).b).max()
  expect (cable else 0) > 110 and color_at(tab, 8.2, 45).b < 110
}

test "a finger on one side of the arrow's braid sends the glow to the other" {
  set_time_limit(8m)
  tab = open_street()
  wait(1s)
  point_at(tab, 127, 68)
  tab.pointer_down()
  wait(3s)
  develop(tab)
  expect not color_at(tab, 132.5, 70).is_glowing() and color_at(tab, 127.5, 81.6).is_glowing()

  // The ring around the finger is pale blue, where the wall is yellow.
  ring = color_at(tab, 127, 64)
  expect ring.b > ring.r

  point_at(tab, 127.5, 81.6)
  wait(3s)
  develop(tab)
  expect color_at(tab, 132.5, 70).is_glowing() and not color_at(tab, 133.5, 79).is_glowing()
}

test "the pencil marks where it would weld" {
  set_time_limit(8m)
  tab = open_street()
  tab.click("Draw")
  point_at(tab, 30, 53)
  wait(100ms)
  develop(tab)

  // The nearest cell is at (30.6, 55), and the ring's radius is 2.2.
  ring = color_at(tab, 30.6, 57.2)
  expect ring.r > 130 and ring.r > ring.b + 30
}

test "a ring shows which − clip has the beat, and the supply shows its flasher's setting" {
  set_time_limit(8m)
  tab = open_street()
  tab.click("Signs")
  tab.click("A bare wall")
  tab.click("Neon")
  drag(tab, [(18, 45), (138, 45)])
  tab.press("k")
  drag(tab, [(60, 45)])
  tab.press("l")
  expect tab.has_text(css(".captions"), "Press a tube to make it flash quickly")
  drag(tab, [(80, 45)])
  for halos in [[true, false], [false, true], [false, false]] {
    wait(500ms)
    develop(tab)
    expect [has_halo(tab, 60), has_halo(tab, 138)] == halos and flasher_lamps(tab) == [true, false]
    wait(465ms)
  }

  for (halo, lamps) in [(true, [true, true]), (false, [false, false])] {
    drag(tab, [(80, 45)])
    wait(1500ms)
    develop(tab)
    expect has_halo(tab, 60) == halo and not has_halo(tab, 138) and flasher_lamps(tab) == lamps
  }

  tab.click("Help")
  expect tab.has_text(css("dialog"), "Clip puts up to eight − clips on a tube")
  expect tab.has_text(css("dialog"), "The clip whose beat it is has a white ring.")
}

test "the view of the charge is red by the anode and blue by the cathode" {
  set_time_limit(8m)
  tab = open_street()
  tab.click("Show the charge")
  wait(4s)
  develop(tab)
  (high, low) = (color_at(tab, 18, 83.1), color_at(tab, 44, 55))
  expect high.r > high.b + 30 and low.b > low.r + 30

  // The light is broken into beads, which are two units apart.
  along = List.filled_by(7, k => color_at(tab, 40 + F32(k) * 0.3, 55).g)
  expect (along.max() else 0) - (along.min() else 0) > 60
}

test "a moth is drawn where the world says that it has flown to" {
  set_time_limit(8m)
  tab = open_street()
  tab.click("Signs")
  tab.click("A bare wall")
  wait(3s)
  develop(tab)
  var world = World()
  world.apply(:hang(:bare))
  for _ in 0..3 * ticks_per_second { world.tick() }

  // The page may be a frame ahead or behind, so this looks at a few places around the moth.
  moth = world.swarm[3].at
  brightest = [(-0.9, 0.0), (0.9, 0.0), (0.0, -0.9), (0.0, 0.9)]
    .map(((x, y)) => color_at(tab, moth.x + F32(x), moth.y + F32(y)).g)
    .max()
  expect (brightest else 0) > 110 and color_at(tab, moth.x - 5, moth.y).g < 60
}
