import test_tabs { css }
import ../driving { example_verdict, open_example, paint, press_button, settle, verdict }

with test_tabs

test "keys choose tools, and undo and redo" {
  set_time_limit(120s)
  tab = open_example()
  tab.press("b")
  expect tab.attribute("Box", "aria-pressed") == "true"
  paint(tab, [(66, 2)])
  tab.press("ctrl+z")
  settle()
  expect verdict(tab) == example_verdict
  tab.press("ctrl+shift+z")
  settle()
  expect verdict(tab).starts_with("7 tiles")
}

test "hiding the marks and the grid leaves the verdict" {
  tab = open_example()
  expect tab.count(css(".marked")) == 2 and tab.count(css(".grid-lines")) == 1
  tab.press("m")
  tab.click("Grid")
  expect tab.count(css(".marked, .grid-lines")) == 0 and not tab.is_checked("Marks")
  expect verdict(tab) == example_verdict
}

test "Escape closes a preview, and the help lists the keys" {
  tab = open_example()
  press_button(tab, css(".offer.full > button"))
  tab.press("escape")
  expect not tab.is_visible("Apply") and tab.is_disabled("Undo")
  tab.press("?")
  expect tab.has_text(css("dialog"), "Flip the stamp across")
}
