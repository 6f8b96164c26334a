// The "Light to dark" box, from the page.
import test_tabs { BrowserTab, css }
import ../driving {
  choose, download_export, drop, enter, load_locks, offers, open_example, open_mended_example,
  paint, point_at, press_button, saved_scene, settle, verdict,
}
import ../rules/games {
  four_text, game_text, lines_of, pair_text, rise_text, scene_in, scene_text, tall_text, two_text,
}

with test_tabs

const box = "Light to dark"

fn open_ticked(text: Str) -> BrowserTab {
  tab = open_example()
  drop(tab, "scene.txt", "text/plain", text)
  press_button(tab, box)
  tab
}

// A palette on the page, written as an export's line is.
fn shown(tab: BrowserTab, number: Int) -> Text {
  row = ".palettes li:nth-child({number + 1})"
  entry_count = tab.count(css("{row} .swatch, {row} .unused"))
  first = tab.count(css("{row} > *")) - entry_count + 1
  var words: List<Text> = ["palette {number}"]
  for i in 0..entry_count {
    words.push(tab.attribute(css("{row} > :nth-child({first + i})"), "aria-label") else "-")
  }

  words.join(" ")
}

fn notes(tab: BrowserTab) -> List<Text> { tab.texts(css(".reordering p")) }

fn exported(tab: BrowserTab) -> List<Text> {
  text = download_export(tab)
  lines_of("palette", text) + lines_of("tile", text) + lines_of("map", text)
}

test "ticking the box orders the page and the export, until it's unticked" {
  set_time_limit(120s)
  tab = open_example()
  expect not tab.is_checked(box) and notes(tab).is_empty()
  drop(tab, "four.txt", "text/plain", four_text)
  press_button(tab, box)
  for _ in 0..2 {
    ordered = "palette 0 #00ff00 #ff0000 #0000ff #000000"
    expect tab.is_checked(box) and shown(tab, 0) == ordered
    expect notes(tab) == ["1 palette was reordered."]
    expect exported(tab) == [ordered, "tile 0 3333 3311 3100 3102", "map 0:0"]
    tab.reload()
    settle()
  }

  press_button(tab, box)
  plain = "palette 0 #000000 #0000ff #00ff00 #ff0000"
  expect shown(tab, 0) == plain and notes(tab).is_empty()
  expect exported(tab) == [plain, "tile 0 0000 0033 0322 0321", "map 0:0"]
}

test "the order follows painting, and Undo leaves the box ticked" {
  set_time_limit(120s)
  tab = open_ticked(four_text)
  enter(tab, "Colors each", "6")
  expect shown(tab, 0) == "palette 0 #00ff00 #ff0000 #0000ff #000000 - -"
  tab.type("Paint color", "#ffffff")
  paint(tab, [(0, 0)])
  ordered = "palette 0 #ffffff #00ff00 #ff0000 #0000ff #000000 -"
  expect shown(tab, 0) == ordered
  expect exported(tab) == [ordered, "tile 0 0444 4422 4211 4213", "map 0:0"]

  press_button(tab, "Undo")
  expect tab.is_checked(box) and saved_scene(tab) == scene_in(four_text)
  expect shown(tab, 0) == "palette 0 #00ff00 #ff0000 #0000ff #000000 - -"
}

test "the box isn't a step for Undo, and lasts through opening a file, Resize and New" {
  set_time_limit(120s)
  tab = open_example()
  press_button(tab, box)
  expect tab.is_disabled("Undo")
  drop(tab, "four.txt", "text/plain", four_text.replace("#ff0000 #00ff00", "#808080 #8f7787"))
  expect exported(tab)
    == ["palette 0 #8f7787 #808080 #0000ff #000000", "tile 0 3333 3311 3100 3102", "map 0:0"]

  choose(tab, "Resize…")
  enter(tab, "Width", "3")
  expect tab.is_checked(box) and shown(tab, 0) == "palette 0 #8f7787 #808080 #000000 -"
  choose(tab, "New…")
  press_button(tab, "Start")
  expect tab.is_checked(box) and notes(tab) == ["0 palettes were reordered."]
}

test "only the palettes that change are counted, and they stay in order while a tile is marked" {
  set_time_limit(120s)
  tab = open_ticked(two_text)
  expect notes(tab) == ["1 palette was reordered."]
  expect exported(tab) == [
    "palette 0 #00ff00 #ff0000",
    "palette 1 #ffff00 #0000ff",
    "tile 0 0000 0110 0110 0000",
    "tile 1 1111 1111 1110 1100",
    "map 0:0 1:1",
  ]

  enter(tab, "Tile slots", "1")
  expect shown(tab, 1) == "palette 1 #ffff00 #0000ff"
  for _ in ["ticked", "unticked"] {
    expect verdict(tab) == "1 tile doesn’t fit, 2 of 1 slot, 1 over"
    expect tab.attribute(css(".marked.for-slot"), "d") == "M4 0h4v4h-4z"
    point_at(tab, 5, 1)
    expect tab.has_text(css(".inspector"), "No slot is left for this tile. 7 pixels")
    press_button(tab, "Export")
    expect not tab.is_visible("Download")
    press_button(tab, "Back to the scene")
    press_button(tab, box)
  }
}

test "an open export follows the box in another tab, whether it's listed, copied or downloaded" {
  set_time_limit(120s)
  first = open_example()
  drop(first, "four.txt", "text/plain", four_text)
  press_button(first, "Export")
  press_button(open_example(), box)
  press_button(first, "Copy code")
  press_button(first, "Download")
  ordered = "palette 0 #00ff00 #ff0000 #0000ff #000000"
  expect first.has_text(css("dialog"), ordered)
  expect lines_of("palette", first.copied() else "") == [ordered]
  expect first.downloads()[0].text() == first.copied()
}

test "the mended example says which palettes are short of slots, and is all in order with two more" {
  set_time_limit(180s)
  tab = open_mended_example()
  press_button(tab, css(".offer:first-child > button"))
  press_button(tab, box)
  expect not tab.is_visible("Apply") and verdict(tab) == "The scene fits, 41 of 41 slots, 0 free"
  expect notes(tab) == [
    "3 palettes were reordered.",
    "Palettes 1, 2, 3, 6 and 7 are out of order, since too few slots are free to copy shared tiles.",
  ]

  expect tab.has_text(css(".offer:first-child"), "Put 4 more palettes in order")
  enter(tab, "Tile slots", "64")
  expect notes(tab)
    == ["8 palettes were reordered.", "That took 2 more slots, to copy shared tiles."]
  expect verdict(tab) == "The scene fits, 43 of 64 slots, 21 free"
  text = download_export(tab)
  expect lines_of("palette", text) == List.filled_by(8, number => shown(tab, number))
  expect shown(tab, 0) == "palette 0 #9fd356 #3f8f4f #74433a #472833"
  expect lines_of("tile", text).size == 43 and scene_in(text) == saved_scene(tab)

  // Locking takes what's shown, so the order outlasts the box.
  press_button(tab, "Lock palettes and tiles")
  expect notes(tab) == ["0 palettes were reordered."]
  press_button(tab, box)
  for kind in ["palette", "tile"] {
    expect lines_of(kind, download_export(tab)) == lines_of(kind, text)
  }
}

test "locked palettes and tiles are exported as they are, and the page says so" {
  set_time_limit(120s)
  tab = open_ticked(scene_text)
  load_locks(tab, game_text)
  expect notes(tab) == [
    "0 palettes were reordered.",
    "Palettes 0 and 1 are out of order, since locked colors can’t move.",
  ]

  expect exported(tab)
    == lines_of("palette", game_text) + lines_of("tile", game_text) + ["map 1:0 1:1h"]
}

test "the help says what the box does" {
  tab = open_example()
  press_button(tab, "Help")
  expect tab.has_text(css("dialog"), "“Light to dark” to put each palette’s lightest color first")
}

// How many palettes the notes under the box name as out of order.
fn named_count(tab: BrowserTab) -> Int {
  notes(tab)
    .filter(note => note.contains("out of order"))
    .sum(note => { note.words().list().count(word => word[0].is_digit()) })
}

fn check_previews(tab: BrowserTab) {
  offer_count = tab.count(css(".offer"))
  expect offer_count > 0
  for position in 1..=offer_count {
    press_button(tab, css(".offer:nth-child({position}) > button"))
    expect tab.texts(css(".decision dt"))[2..] == ["Palettes out of order"]
    (title, figures) = (tab.texts(css(".open strong"))[0], tab.texts(css(".decision dd"))[2])
    before = named_count(tab)
    press_button(tab, "Apply")
    expect figures == "{before} → {named_count(tab)}"
    if title.starts_with("Put ") {
      expect title.starts_with("Put {before - named_count(tab)} more")
    }

    press_button(tab, "Undo")
  }
}

test "a preview counts the palettes that are out of order, if the box is ticked" {
  set_time_limit(120s)
  tab = open_ticked(tall_text)
  check_previews(tab)

  // With the box off, that scene has no repaint to preview.
  press_button(tab, box)
  choose(tab, "Open the example")
  press_button(tab, css(".offer:first-child > button"))
  expect tab.texts(css(".decision dt")) == ["Slots needed", "Tiles that don’t fit"]
}

test "so do its figures and its title where locks keep palettes out of order" {
  set_time_limit(120s)
  tab = open_ticked("""
    palette-fitter 1
    scene 16 4
    tile-size 4 4
    limits 3 3 6
    palette 0 #000000 #994b12 #4ca589
    palette 1 #4ca589 #994b12 #000000
    tile 0 2222 2222 2222 2222
    tile 1 0001 0110 0000 0111
    tile 2 1001 0101 0000 1100
    tile 3 0122 1011 0121 0111
    map 2:1 0:0 3:1 1:0v
    """)

  load_locks(tab, """
    palette-fitter 1
    tile-size 4 4
    limits 3 3 6
    palette 0 - #994b12 -
    palette 1 #4ca589 #994b12 -
    tile 0 2222 2222 2222 2222
    tile 1 0001 0110 0000 0111
    tile 2 1221 2121 1222 1122
    """)

  expect named_count(tab) == 1
  check_previews(tab)
}

test "locking the mended example's palettes leaves them in order, and as they began" {
  set_time_limit(180s)
  tab = open_mended_example()
  tab.type("Console", each("Super NES", "Mega Drive"))
  press_button(tab, box)
  beginnings = lines_of("palette", download_export(tab)).map(line => line.replace(" -", ""))
  press_button(tab, "Lock palettes")
  for stage in ["locked", "reloaded", "resized"] {
    if stage == "reloaded" { tab.reload() }
    if stage == "resized" {
      choose(tab, "Resize…")
      enter(tab, "Width", "152")
    }

    settle()
    expect verdict(tab).starts_with("The scene fits") and named_count(tab) == 0
    for number, line in lines_of("palette", download_export(tab)) {
      expect line.starts_with(beginnings[number])
    }
  }
}

test "the notes compare a fit that was grouped afresh with the unticked one" {
  set_time_limit(120s)
  tab = open_ticked(two_text.replace("2 2 2", "3 3 2"))
  press_button(tab, "Lock palettes")
  tab.type("Paint color", "#ffffff")
  paint(tab, [(0, 0)])
  expect notes(tab)
    == ["2 palettes were reordered.", "To keep the order, the colors are grouped differently."]
  (first, second) = ("palette 0 #00ff00 #ff0000", "palette 1 #ffff00 #0000ff -")
  expect lines_of("palette", download_export(tab))
    == ["{first} -", second, "palette 2 #ffffff #00ff00 #ff0000"]
  press_button(tab, box)
  expect lines_of("palette", download_export(tab)) == ["{first} #ffffff", second]
}

test "two palettes that can share a tile in order do so, and unticked are as they were" {
  set_time_limit(120s)
  tab = open_ticked(pair_text)
  expect verdict(tab) == "The scene fits, 1 of 1 slot, 0 free" and named_count(tab) == 0
  text = download_export(tab)
  expect scene_in(text) == scene_in(pair_text)
  expect lines_of("palette", text).map(line => Text(line[10..])).sorted()
    == ["#ffffff #00ff00 #000000 -", "#ffffff #ff0000 #000000 -"]

  press_button(tab, box)
  expect lines_of("palette", download_export(tab))
    == ["palette 0 #000000 #ff0000 #ffffff #00ff00", "palette 1 #000000 - #ffffff #ff0000"]
}

test "a repaint that makes the scene fit may take a palette out of order, and says so" {
  set_time_limit(120s)
  tab = open_example()
  press_button(tab, box)
  drop(tab, "rise.txt", "text/plain", rise_text)
  enter(tab, "Tile slots", "1")
  expect verdict(tab) == "1 tile doesn’t fit, 2 of 1 slot, 1 over" and named_count(tab) == 0
  expect offers(tab)[0] == "Make everything fit: 1 pixel in 1 tile at 8, 0"
  press_button(tab, css(".offer.full > button"))
  expect tab.texts(css(".decision dd")) == ["2 → 1", "1 → 0", "0 → 1"]
  press_button(tab, "Apply")
  expect verdict(tab) == "The scene fits, 1 of 1 slot, 0 free"
  expect notes(tab).last()
    == "Palette 1 is out of order, since too few slots are free to copy shared tiles."
}

test "a palette may get a color twice, to line up with another in order" {
  set_time_limit(120s)
  tab = open_example()
  press_button(tab, box)
  drop(tab, "tall.txt", "text/plain", tall_text)
  expect verdict(tab) == "The scene fits, 5 of 5 slots, 0 free" and named_count(tab) == 0
  expect lines_of("palette", download_export(tab)) == [
    "palette 0 #329624 #994b12 #000000",
    "palette 1 #b1d1d1 #b1d1d1 #994b12",
    "palette 2 #b1d1d1 #b1d1d1 #329624",
  ]

  expect tab.texts(css(".offer strong")) == ["Free 1 slot"]
  press_button(tab, css(".offer > button"))
  expect tab.texts(css(".decision dd"))[2] == "0 → 0"
}
