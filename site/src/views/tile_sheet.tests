import test_tabs { css }
import ../driving { enter, open_example }

with test_tabs

test "the tiles that got no slot come last, and free slots are shown as empty" {
  tab = open_example()

  // The scene has 20 by 18 cells, and three have no palette.
  expect tab.is_visible("357 merged into 44")
  expect (tab.count(css(".tile")), tab.count(css(".tile.over")), tab.count(css(".free")))
    == (44, 3, 0)
  enter(tab, "Tile slots", "48")
  expect (tab.count(css(".tile")), tab.count(css(".tile.over")), tab.count(css(".free")))
    == (44, 0, 4)
}

test "pointing at a tile picks out every cell that it draws" {
  tab = open_example()

  // The sky's top band of dithering shares a tile with one of the other two, which have the same
  // palette and so can't both. The towers hide 8 of that pair's 40 cells.
  tab.hover(css(".tile[aria-label$='used 32 times']"))
  path = tab.attribute(css("path.linked"), "d") else ""
  expect path.starts_with("M0 32h") and path.bytes.count(byte => byte == 'M') == 32
  expect path.contains("M0 56h") != path.contains("M0 72h")
  tab.hover(css("h1"))
  expect tab.attribute(css("path.linked"), "d") == ""
}
