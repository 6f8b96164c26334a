import test_tabs { css }
import ../driving { color_at, open_example, paint }

with test_tabs

test "a new color joins the scene's colors once it has been painted with" {
  tab = open_example()
  expect tab.is_visible("23 in the scene") and tab.count(css(".in-scene button")) == 23
  tab.type("Paint color", "#123456")
  tab.click("Brush size 3")
  paint(tab, [(66, 2)])
  expect color_at(tab, 67, 3) == 0x123456 and color_at(tab, 68, 3) != 0x123456
  expect tab.is_visible("24 in the scene")
  expect tab.count(css(".in-scene [aria-pressed=true] [aria-label='#123456']")) == 1
}

test "choosing a color puts down a tool that doesn't paint" {
  tab = open_example()
  tab.click("Pan")
  tab.click(css(".stock button:has([aria-label='#b8324f'])"))
  expect tab.value("Paint color") == "#b8324f" and tab.attribute("Pencil", "aria-pressed") == "true"
}
