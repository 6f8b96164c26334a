import test_tabs { css }
import ../driving {
  color_at, enter, example_verdict, gold, night, open_example, paint, point_at, press_button,
  settle, verdict,
}

with test_tabs

test "the scene and the limits are still there after a reload" {
  set_time_limit(120s)
  tab = open_example()
  enter(tab, "Tile slots", "50")
  paint(tab, [(66, 2)])
  tab.reload()
  settle()
  expect verdict(tab) == "4 tiles don’t fit, 44 of 50 slots, 6 free"
}

test "another tab's painting appears, and neither Undo nor a stroke that's under way erases it" {
  set_time_limit(120s)
  (first, second) = (open_example(), open_example())
  enter(first, "Tile slots", "50")
  point_at(first, 84, 12)
  first.pointer_down()
  second.click("Box")
  paint(second, [(64, 0), (71, 7)])
  first.pointer_up()
  settle()
  expect first.is_disabled("Undo")
  expect color_at(first, 68, 4) == gold and color_at(first, 84, 12) == night
}

test "a saved project that's damaged gives way to the example, and the page says so" {
  set_time_limit(120s)
  notice = "Your saved scene couldn’t be read, so this is the example."
  tab = open_example()
  enter(tab, "Tile slots", "50")
  expect not tab.is_visible(notice)
  tab.store(:local, "project", (tab.stored(:local, "project") else "").replace("160", "161"))
  tab.reload()
  settle()
  expect verdict(tab) == example_verdict and tab.is_visible(notice)
}

test "painting goes on when the browser's storage is full, and the page says so" {
  tab = open_example()
  tab.set_storage_full(true)
  paint(tab, [(66, 2)])
  expect verdict(tab).starts_with("7 tiles") and tab.screen().contains("save")
}
