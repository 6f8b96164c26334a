import test_tabs { css }
import ../driving { drop, enter, load_locks, open_example, press_button }
import ../rules/games { game_text, scene_text }

with test_tabs

test "the example's colors are grouped into the eight palettes that it was drawn with" {
  tab = open_example()
  expect tab.is_visible("8 of 8 in use")
  expect tab.count(css(".palettes li")) == 8 and tab.count(css(".palettes .swatch")) == 32

  // The grass and the soil are in one palette, which only the cliff's 50 cells use.
  grass = ".palettes li:has([aria-label='#9fd356'])"
  for color in ["#3f8f4f", "#74433a", "#472833"] {
    expect tab.count(css("{grass} [aria-label='{color}']")) == 1
  }

  tab.hover(css(grass))

  // Of those, the cave takes ten, and one has no slot.
  expect (tab.attribute(css("path.linked"), "d") else "").bytes.count(byte => byte == 'M') == 39
}

test "a blank scene uses one palette" {
  tab = open_example()
  tab.click("Scene")
  tab.click("New…")
  press_button(tab, "Start")
  expect tab.is_visible("1 of 8 in use") and tab.count(css(".palettes .swatch")) == 1
  expect tab.is_visible("No small repaint was found that frees a slot.")
}

test "unused entries and unused palettes are shown as empty" {
  tab = open_example()
  enter(tab, "Palettes", "16")
  enter(tab, "Colors each", "6")
  expect tab.count(css(".palettes li")) == 16
  expect tab.count(css(".palettes .swatch")) + tab.count(css(".palettes .unused")) == 96
  expect tab.count(css(".palettes .unused")) > 0
}

test "Tab goes from the limits to the first palette, and picks out its cells" {
  tab = open_example()
  tab.press_in("Tile slots", "tab")
  expect tab.texts(css(".palettes .linked .number")) == ["0"]
}

test "locked palettes have a lock, and a new color in one is picked out" {
  tab = open_example()
  drop(tab, "scene.txt", "text/plain", scene_text)
  load_locks(tab, game_text.replace("#ff0000", "-").replace("3 3 3", "2 3 3"))
  expect tab.count(css(".added .swatch")) == 1
    and tab.count(css(".added [aria-label='#ff0000']")) == 1
  enter(tab, "Palettes", "3")
  expect tab.texts(css(".palettes li:has([aria-label='Locked']) .number")) == ["0", "1"]
  expect tab.count(css(".palettes li")) == 3 and tab.is_visible("2 of 3 in use")
}
