import json
import test_tabs { BrowserTab, css }
import ../driving { drop, enter, load_locks, open_example, paint, saved_scene, settle, verdict }
import ../rules/colors { Color }
import ../rules/games { game_text, scene_text }
import ../rules/grid
import ../rules/limits { Limits, max_slots }
import ../rules/project { Project }

with test_tabs

test "the tiles that got no slot come last, and free slots are shown as empty" {
  set_time_limit(120s)
  tab = open_example()

  // The scene has 20 by 18 cells, and three have no palette.
  expect tab.is_visible("357 merged into 44")
  expect (tab.count(css(".tile")), tab.count(css(".tile.over")), tab.count(css(".free")))
    == (44, 3, 0)
  enter(tab, "Tile slots", "48")
  expect (tab.count(css(".tile")), tab.count(css(".tile.over")), tab.count(css(".free")))
    == (44, 0, 4)
}

test "pointing at a tile picks out every cell that it draws" {
  tab = open_example()

  // The sky's top band of dithering shares a tile with one of the other two, which have the same
  // palette and so can't both. The towers hide 8 of that pair's 40 cells.
  tab.hover(css(".tile[aria-label$='used 32 times']"))
  path = tab.attribute(css("path.linked"), "d") else ""
  expect path.starts_with("M0 32h") and path.bytes.count(byte => byte == 'M') == 32
  expect path.contains("M0 56h") != path.contains("M0 72h")
  tab.hover(css("h1"))
  expect tab.attribute(css("path.linked"), "d") == ""
}

// A scene of 2,100 cells, which take turns at `tile_count` tiles. Each tile spells out its number
// in its top half, beside a dot that keeps it from being a flip of another.
fn open_numbered(tile_count: Int) -> BrowserTab {
  scene = grid.filled_by(280, 240, (x, y) => {
    number = (y / 8 * 70 + x / 4) % tile_count
    Color((0x1000 + number) >> (y % 8 * 4 + x % 4) & 1)
  })

  limits = Limits { tile_width: 4, tile_height: 8, palettes: 1, colors: 2, slots: 2048 }
  tab = open_example()
  tab.store(:local, "project", json.encode(Project { scene, limits }))
  settle()
  tab
}

test "the heading counts tiles beyond the most that the sheet can show" {
  set_time_limit(180s)
  tab = open_numbered(2100)
  expect verdict(tab) == "52 tiles don’t fit, 2,100 of 2,048 slots, 52 over"
  expect tab.texts(css(".tile-sheet h2 small")) == ["2,100 merged into 2,100"]
}

test "the heading counts every cell and every tile, on either side of the most slots" {
  set_time_limit(180s)
  tile_count = each(1, max_slots, max_slots + 1)
  expect open_numbered(tile_count).texts(css(".tile-sheet h2 small"))
    == ["2,100 merged into {tile_count.with_commas()}"]
}

test "a locked tile that isn't used is shown, and can be stamped unless no palette can draw it" {
  set_time_limit(120s)
  tab = open_example()
  drop(tab, "scene.txt", "text/plain", scene_text)
  load_locks(tab, game_text.replace("3 3 3", "3 4 4") + "\ntile 2 3000 0000 0000 0000")
  expect (tab.count(css(".tile .lock")), tab.count(css(".free"))) == (3, 1)
  expect tab.is_visible("2 merged into 1") and tab.is_visible("Locked tile 1, used 2 times")

  gray = "Locked tile 2, used 0 times. No palette can draw it, so it can’t be stamped"
  seen = tab.color_at(css(".tile[aria-disabled=true] canvas"), 2.0, 2.0)
  expect tab.is_disabled(gray) and seen.r == seen.g == seen.b and seen.r > 0
  tab.point_at(gray, 2.0, 2.0)
  tab.pointer_down()
  tab.pointer_up()
  expect tab.attribute("Tile stamp", "aria-pressed") == "false"

  tab.click("Locked tile 0, used 0 times")
  paint(tab, [(5, 1)])
  expect saved_scene(tab).cut(4, 1, 4, 1).items == [0xffffff, 0, 0, 0xffffff]
  expect tab.texts(css(".slot-counts")) == ["Slots: 3 locked, 0 new, 1 free"]
}
