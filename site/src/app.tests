import test_tabs { css, wait }
import ./driving { enter, example_verdict, offers, open_example, point_at, press_button, verdict }

with test_tabs

test "a first visit shows the example, and why it doesn't fit" {
  tab = open_example()
  expect tab.texts(css(".verdict h2")) == ["6 tiles don’t fit"]
  expect tab.texts(css(".slot-meter span")) == ["44 of 41 slots", "3 over"]
  expect tab.texts(css(".reasons li")) == [
    "1 with more than 4 colors",
    "2 with colors that no palette has room for",
    "3 with no slot left",
  ]

  // The window, the ivy and the boat's pennant, and then three chipped stones.
  expect tab.attribute(css(".marked.for-color"), "d")
    == "M112 40h8v8h-8zM88 96h8v8h-8zM56 112h8v8h-8z"
  expect tab.attribute(css(".marked.for-slot"), "d")
    == "M136 88h8v8h-8zM104 96h8v8h-8zM88 120h8v8h-8z"
}

test "the steps in README.md take the example from its marks to an export" {
  set_time_limit(120s)
  tab = open_example()
  expect verdict(tab) == example_verdict
  point_at(tab, 113, 41)
  expect tab.has_text(css(".inspector"), "This tile has 5 colors")
    and tab.has_text(css(".inspector"), ". 3 pixels are to blame.")

  expect offers(tab)[0] == "Make everything fit: 20 pixels in 7 tiles"
  press_button(tab, css(".offer.full > button"))
  expect tab.texts(css(".decision dd")) == ["44 → 41", "6 → 0"]
  press_button(tab, "Apply")
  expect verdict(tab) == "The scene fits, 41 of 41 slots, 0 free"

  press_button(tab, "Export")
  expect tab.is_visible("All 23,040 pixels match")
  expect tab.has_text(css(".rebuilt"), "which has 8 palettes, 41 tiles and a map of 20 by 18.")
  press_button(tab, "Download")
  expect tab.downloads().map(file => file.name) == ["scene.txt"]
}

test "the meter's bar is divided between the tiles that have a slot and those that don't" {
  tab = open_example()
  enter(tab, "Tile slots", "33")
  wait(1s)
  whole = tab.bounding_box(css(".bar")).width
  shares = [".bar .used", ".bar .over"].map(
    part => (100.0 * tab.bounding_box(css(part)).width / whole).round()
  )
  expect shares == [75.0, 25.0]
}

test "the page fits a phone, a tablet and a laptop" {
  tab = open_example()
  for width in [360, 820, 1120] {
    tab.resize(width, 800)
    expect not tab.overflows_horizontally(css("html"))
    expect tab.bounding_box(css("#scene")).width >= 300.0
  }
}

test "Tab picks out all that pointing at a palette or a tile does" {
  set_time_limit(180s)
  tab = open_example()
  tab.focus("Tile slots")
  var by_keys = Set<Text?>()
  for _ in 0..tab.count(css(".palettes li, .tile")) {
    tab.press("tab")
    by_keys.add(tab.attribute(css("path.linked"), "d"))
  }

  var targets = List.filled_by(8, i => ".palettes li:nth-child({i + 1})")
  for slot in 0..41 { targets.push(".tile[aria-label^='Tile {slot},']") }
  for target in targets {
    tab.hover(css(target))
    linked = tab.attribute(css("path.linked"), "d")
    expect linked != "" and by_keys.has(linked)
  }
}

test "clicking and typing at random never breaks the page" {
  set_time_limit(180s)
  open_example().run_random_steps(60)
}
