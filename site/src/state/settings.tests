// The "Light to dark" box, from the page.
import test_tabs { BrowserTab, css }
import ../driving {
  choose, download_export, drop, enter, load_locks, open_example, paint, point_at, press_button,
  saved_scene, settle, verdict,
}
import ../rules/games { four_text, game_text, lines_of, scene_in, scene_text, two_text }

with test_tabs

const box = "Light to dark"

fn open_ticked(text: Str) -> BrowserTab {
  tab = open_example()
  drop(tab, "scene.txt", "text/plain", text)
  press_button(tab, box)
  tab
}

// A palette on the page, written as an export's line is.
fn shown(tab: BrowserTab, number: Int) -> Text {
  row = ".palettes li:nth-child({number + 1})"
  entry_count = tab.count(css("{row} .swatch, {row} .unused"))
  first = tab.count(css("{row} > *")) - entry_count + 1
  var words: List<Text> = ["palette {number}"]
  for i in 0..entry_count {
    words.push(tab.attribute(css("{row} > :nth-child({first + i})"), "aria-label") else "-")
  }

  words.join(" ")
}

fn notes(tab: BrowserTab) -> List<Text> { tab.texts(css(".reordering p")) }

fn exported(tab: BrowserTab) -> List<Text> {
  text = download_export(tab)
  lines_of("palette", text) + lines_of("tile", text) + lines_of("map", text)
}

test "ticking the box orders the page and the export, until it's unticked" {
  set_time_limit(120s)
  tab = open_example()
  expect not tab.is_checked(box) and notes(tab).is_empty()
  drop(tab, "four.txt", "text/plain", four_text)
  press_button(tab, box)
  for _ in 0..2 {
    ordered = "palette 0 #00ff00 #ff0000 #0000ff #000000"
    expect tab.is_checked(box) and shown(tab, 0) == ordered
    expect notes(tab) == ["1 palette was reordered."]
    expect exported(tab) == [ordered, "tile 0 3333 3311 3100 3102", "map 0:0"]
    tab.reload()
    settle()
  }

  press_button(tab, box)
  plain = "palette 0 #000000 #0000ff #00ff00 #ff0000"
  expect shown(tab, 0) == plain and notes(tab).is_empty()
  expect exported(tab) == [plain, "tile 0 0000 0033 0322 0321", "map 0:0"]
}

test "the order follows painting, and Undo leaves the box ticked" {
  set_time_limit(120s)
  tab = open_ticked(four_text)
  enter(tab, "Colors each", "6")
  expect shown(tab, 0) == "palette 0 #00ff00 #ff0000 #0000ff #000000 - -"
  tab.type("Paint color", "#ffffff")
  paint(tab, [(0, 0)])
  ordered = "palette 0 #ffffff #00ff00 #ff0000 #0000ff #000000 -"
  expect shown(tab, 0) == ordered
  expect exported(tab) == [ordered, "tile 0 0444 4422 4211 4213", "map 0:0"]

  press_button(tab, "Undo")
  expect tab.is_checked(box) and saved_scene(tab) == scene_in(four_text)
  expect shown(tab, 0) == "palette 0 #00ff00 #ff0000 #0000ff #000000 - -"
}

test "the box isn't a step for Undo, and lasts through opening a file, Resize and New" {
  set_time_limit(120s)
  tab = open_example()
  press_button(tab, box)
  expect tab.is_disabled("Undo")
  drop(tab, "four.txt", "text/plain", four_text.replace("#ff0000 #00ff00", "#808080 #8f7787"))
  expect exported(tab)
    == ["palette 0 #8f7787 #808080 #0000ff #000000", "tile 0 3333 3311 3100 3102", "map 0:0"]

  choose(tab, "Resize…")
  enter(tab, "Width", "3")
  expect tab.is_checked(box) and shown(tab, 0) == "palette 0 #8f7787 #808080 #000000 -"
  choose(tab, "New…")
  press_button(tab, "Start")
  expect tab.is_checked(box) and notes(tab) == ["0 palettes were reordered."]
}

test "only the palettes that change are counted, and they stay in order while a tile is marked" {
  set_time_limit(120s)
  tab = open_ticked(two_text)
  expect notes(tab) == ["1 palette was reordered."]
  expect exported(tab) == [
    "palette 0 #00ff00 #ff0000",
    "palette 1 #ffff00 #0000ff",
    "tile 0 0000 0110 0110 0000",
    "tile 1 1111 1111 1110 1100",
    "map 0:0 1:1",
  ]

  enter(tab, "Tile slots", "1")
  expect shown(tab, 1) == "palette 1 #ffff00 #0000ff"
  for _ in ["ticked", "unticked"] {
    expect verdict(tab) == "1 tile doesn’t fit, 2 of 1 slot, 1 over"
    expect tab.attribute(css(".marked.for-slot"), "d") == "M4 0h4v4h-4z"
    point_at(tab, 5, 1)
    expect tab.has_text(css(".inspector"), "No slot is left for this tile. 7 pixels")
    press_button(tab, "Export")
    expect not tab.is_visible("Download")
    press_button(tab, "Back to the scene")
    press_button(tab, box)
  }
}

test "an open export follows the box in another tab, whether it's listed, copied or downloaded" {
  set_time_limit(120s)
  first = open_example()
  drop(first, "four.txt", "text/plain", four_text)
  press_button(first, "Export")
  press_button(open_example(), box)
  press_button(first, "Copy code")
  press_button(first, "Download")
  ordered = "palette 0 #00ff00 #ff0000 #0000ff #000000"
  expect first.has_text(css("dialog"), ordered)
  expect lines_of("palette", first.copied() else "") == [ordered]
  expect first.downloads()[0].text() == first.copied()
}

test "the mended example says which palettes are short of slots, and is all in order with two more" {
  set_time_limit(180s)
  tab = open_example()
  press_button(tab, css(".offer.full > button"))
  press_button(tab, "Apply")
  press_button(tab, css(".offer:first-child > button"))
  press_button(tab, box)
  expect not tab.is_visible("Apply") and verdict(tab) == "The scene fits, 41 of 41 slots, 0 free"
  expect notes(tab) == [
    "3 palettes were reordered.",
    "Palettes 1, 2, 3, 6 and 7 are out of order, since too few slots are free to copy shared tiles.",
  ]

  expect tab.has_text(css(".offer:first-child"), "Put 4 more palettes in order")
  enter(tab, "Tile slots", "64")
  expect notes(tab)
    == ["8 palettes were reordered.", "That took 2 more slots, to copy shared tiles."]
  expect verdict(tab) == "The scene fits, 43 of 64 slots, 21 free"
  text = download_export(tab)
  expect lines_of("palette", text) == List.filled_by(8, number => shown(tab, number))
  expect shown(tab, 0) == "palette 0 #9fd356 #3f8f4f #74433a #472833"
  expect lines_of("tile", text).size == 43 and scene_in(text) == saved_scene(tab)

  // Locking takes what's shown, so the order outlasts the box.
  press_button(tab, "Lock palettes and tiles")
  expect notes(tab) == ["0 palettes were reordered."]
  press_button(tab, box)
  for kind in ["palette", "tile"] {
    expect lines_of(kind, download_export(tab)) == lines_of(kind, text)
  }
}

test "locked palettes and tiles are exported as they are, and the page says so" {
  set_time_limit(120s)
  tab = open_ticked(scene_text)
  load_locks(tab, game_text)
  expect notes(tab) == [
    "0 palettes were reordered.",
    "Palettes 0 and 1 are out of order, since locked colors can’t move.",
  ]

  expect exported(tab)
    == lines_of("palette", game_text) + lines_of("tile", game_text) + ["map 1:0 1:1h"]
}

test "the help says what the box does" {
  tab = open_example()
  press_button(tab, "Help")
  expect tab.has_text(css("dialog"), "“Light to dark” to put each palette’s lightest color first")
}
