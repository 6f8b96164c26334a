import test_tabs { BrowserTab, css }
import ../driving { open_example, point_at }

with test_tabs

fn note_at(tab: BrowserTab, x: Int, y: Int) -> Text {
  point_at(tab, x, y)
  tab.texts(css(".inspector > *")).join(": ")
}

test "each kind of mark is explained" {
  tab = open_example()
  expect note_at(tab, 113, 41)
    == "113, 41: This tile has 5 colors, and a palette holds only 4 colors. 3 pixels are to blame."
  expect note_at(tab, 60, 113)
    == "60, 113: No palette has room for this tile’s colors. 2 pixels are to blame."
  expect note_at(tab, 137, 90)
    == "137, 90: No slot is left for this tile. 3 pixels are different from the nearest one."
}

test "no note runs two numbers together across a period" {
  tab = open_example()

  // These have each kind of mark, and none.
  for (x, y) in [(113, 41), (60, 113), (137, 90), (113, 25)] {
    sentences = note_at(tab, x, y).split_text(". ").list()
    expect sentences.size == 2
    expect not (sentences[0][sentences[0].size - 1].is_digit() and sentences[1][0].is_digit())
  }
}

test "the red and the teal roofs are one tile, in two palettes and two flips" {
  tab = open_example()
  expect note_at(tab, 113, 25) == "113, 25: Tile 14 in palette 3. It’s used 6 times."
  expect note_at(tab, 100, 50)
    == "100, 50: Tile 14 in palette 2, flipped across. It’s used 6 times."
  expect tab.attribute(css(".tile.linked"), "aria-label") == "Tile 14, used 6 times"
  expect tab.count(css(".palettes .linked [aria-label='#1f8a8a']")) == 1
  tab.hover(css("h1"))
  expect tab.is_visible("Drag to paint. Right-click to pick up a color.")
    and tab.count(css(".tile.linked")) == 0
}
