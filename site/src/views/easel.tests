import test_tabs { css, open_blank_tab }
import ../driving {
  color_at, enter, example_verdict, gold, night, open_example, paint, point_at, press_button, scene,
  settle, spot, verdict,
}

with test_tabs

test "a stray dot is painted, marked and blamed, and Undo takes it back" {
  set_time_limit(120s)
  tab = open_example()
  paint(tab, [(66, 2)])
  expect verdict(tab) == "7 tiles don’t fit, 44 of 41 slots, 3 over"
  expect (tab.attribute(css(".marked.for-color"), "d") else "").starts_with("M64 0h8v8h-8z")
  expect (tab.attribute(css(".culprits"), "d") else "").starts_with("M66 2h1v1h-1zM1")
  press_button(tab, "Undo")
  expect verdict(tab) == example_verdict and color_at(tab, 66, 2) == night
}

test "a drag is one step for Undo, and a stroke that changes nothing is none" {
  set_time_limit(120s)
  tab = open_example()
  paint(tab, [(22, 94)])
  expect tab.is_disabled("Undo")
  tab.click("Box")
  paint(tab, [(64, 0), (90, 20), (71, 7)])
  expect color_at(tab, 68, 4) == gold and color_at(tab, 84, 12) == night
  press_button(tab, "Undo")
  expect color_at(tab, 68, 4) == night and tab.is_disabled("Undo")
}

test "Escape abandons a stroke, and so does an Undo in the middle of one" {
  set_time_limit(120s)
  tab = open_example()
  point_at(tab, 66, 2)
  tab.pointer_down()
  tab.press("escape")
  point_at(tab, 68, 2)
  tab.pointer_up()
  settle()
  expect tab.is_disabled("Undo")

  paint(tab, [(66, 2)])
  point_at(tab, 84, 12)
  tab.pointer_down()
  tab.fire_event("Undo", "click")
  tab.pointer_up()
  settle()
  expect verdict(tab) == example_verdict and tab.is_disabled("Undo")
}

test "a picked color fills a patch" {
  set_time_limit(120s)
  tab = open_example()
  tab.click("Color picker")
  paint(tab, [(84, 105)])
  expect tab.attribute("Pencil", "aria-pressed") == "true" and tab.is_disabled("Undo")
  grass = color_at(tab, 84, 105)
  tab.click("Fill")
  paint(tab, [(66, 2)])
  expect color_at(tab, 150, 12) == grass and color_at(tab, 30, 14) == 0xfff1c9
}

test "stamping a flipped tile takes no new slot" {
  set_time_limit(120s)
  tab = open_example()
  tab.click("Tile stamp")

  // This is the flag, whose pole is on its left.
  paint(tab, [(124, 12)])
  tab.click("Flip across")
  paint(tab, [(66, 2)])
  expect color_at(tab, 71, 6) == 0x14112b and color_at(tab, 64, 6) == night
  expect verdict(tab) == example_verdict
}

test "a tile that's picked up at the scene's edge is stamped whole, with its last pixels repeated" {
  set_time_limit(120s)
  tab = open_example()
  enter(tab, "Tile width", "12")
  paint(tab, [(159, 2)])
  tab.click("Tile stamp")
  paint(tab, [(157, 2)])
  paint(tab, [(66, 2)])
  expect [62, 63, 71].map(x => color_at(tab, x, 2)) == [night, gold, gold]
}

test "a line is drawn from the press to the release" {
  set_time_limit(120s)
  tab = open_example()
  tab.click("Line")
  paint(tab, [(64, 8), (90, 20), (67, 11)])
  expect (tab.attribute(css(".culprits"), "d") else "").starts_with(
    "M64 8h1v1h-1zM65 9h1v1h-1zM66 10h1v1h-1zM67 11h1v1h-1zM1"
  )
}

test "a tile from the sheet can be stamped, until the tile size changes" {
  set_time_limit(120s)
  tab = open_example()
  tab.click("Tile 14, used 6 times")
  tab.click("Flip down")
  paint(tab, [(66, 2)])

  // The roof's dark eave is now along the top.
  expect color_at(tab, 64, 0) == 0x14112b and color_at(tab, 64, 7) == night
  enter(tab, "Tile width", "16")
  expect not tab.is_visible("Flip down")
}

test "the keys can paint" {
  set_time_limit(120s)
  tab = open_example()
  tab.focus(css(".easel"))
  for key in ["down", "shift+right", "shift+right", "down"] { tab.press(key) }
  tab.key_down("space")
  tab.press("right")
  tab.key_up("space")
  settle()
  expect (tab.attribute(css(".culprits"), "d") else "").starts_with("M16 1h1v1h-1zM17 1h1v1h-1zM1")
}

test "painting lands on the right pixel when zoomed in, and panning paints nothing" {
  set_time_limit(120s)
  tab = open_example()
  press_button(tab, "Zoom in")
  wait_for_zoom()
  tab.click("Pan")
  paint(tab, [(80, 72), (84, 76)])
  expect tab.is_disabled("Undo")
  wait_for_zoom()
  tab.click("Pencil")
  paint(tab, [(76, 51)])
  expect (tab.attribute(css(".marked.for-slot"), "d") else "").contains("M72 48h")
  expect (tab.attribute(css(".culprits"), "d") else "").contains("M76 51h1v1h-1z")
}

fn wait_for_zoom() { test_tabs.wait(1s) }

test "a second finger doesn't paint, and a touch that's taken away leaves nothing" {
  set_time_limit(120s)
  tab = open_blank_tab()
  tab.add_touch_screen()
  tab.visit("/")
  settle()
  (first, second) = (spot(tab, 66, 2), spot(tab, 84, 12))
  tab.finger_down(scene, first.0, first.1)
  tab.cancel_touch()
  settle()
  expect tab.is_disabled("Undo")

  tab.finger_down(scene, first.0, first.1)
  tab.finger_down(scene, second.0, second.1, finger: 2)
  tab.finger_move(scene, second.0 + 9.0, second.1, finger: 2)
  tab.finger_up(finger: 2)
  tab.finger_up()
  settle()
  expect verdict(tab) == "7 tiles don’t fit, 44 of 41 slots, 3 over"
}
