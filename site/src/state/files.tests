import random
import test_tabs { BrowserTab, css }
import ../driving {
  choose, color_at, download_export, drop, enter, example_verdict, open_example,
  open_mended_example, paint, press_button, saved_project, saved_scene, scene, settle, sprite_png,
  verdict,
}
import ../rules/games { lines_of, pair_text, readme_text, rise_text, scene_in }
import ./example

with test_tabs

fn scene_size(tab: BrowserTab) -> (Text?, Text?) {
  (tab.attribute(scene, "width"), tab.attribute(scene, "height"))
}

test "an export opens with its own limits, and Undo brings back what was there" {
  tab = open_example()
  drop(tab, "two.txt", "text/plain", readme_text)
  expect verdict(tab) == "The scene fits, 1 of 3 slots, 2 free"
  expect [(1, 1), (2, 2), (5, 1), (6, 2)].map(((x, y)) => color_at(tab, x, y))
    == [0xff0000, 0, 0x0000ff, 0xffffff]
  press_button(tab, "Undo")
  expect verdict(tab) == example_verdict
}

test "a file that can't be opened is explained, and changes nothing" {
  tab = open_example()
  drop(tab, "short.txt", "text/plain", readme_text.replace(" 0:1hv", ""))
  expect tab.is_visible("short.txt wasn’t opened. Line 8 should have a map row of 2 cells.")
  drop(tab, "greedy.txt", "text/plain", readme_text.replace("2 2 3", "1 2 3"))
  expect tab.screen().contains("greedy.txt wasn’t opened. It breaks its own limits")
  drop(tab, "fake.png", "image/png", "not a picture")
  expect tab.is_visible("fake.png wasn’t opened. This browser can’t read that picture.")
  expect tab.is_disabled("Undo")
}

test "a text that's too large to be an export is refused" {
  tab = open_example()
  drop(tab, "big.txt", "text/plain", "x".repeat(5_000_001))
  expect tab.is_visible("big.txt wasn’t opened. It isn’t a picture or an export.")
  expect tab.is_disabled("Undo")
}

test "capital hex digits are read, and are exported small" {
  tab = open_example()
  drop(tab, "rise.txt", "text/plain", rise_text)
  expect lines_of("palette", download_export(tab))
    == ["palette 0 #000000 #0000ff #ff0000", "palette 1 #00ff00 #ff0000 -"]
}

test "opening what's already open gives no notice, and is no step for Undo" {
  tab = open_example()
  for _ in 0..2 { drop(tab, "rise.txt", "text/plain", rise_text) }
  expect tab.screen().split_text("Opened rise.txt.").list().size == 2
  press_button(tab, "Undo")
  expect verdict(tab) == example_verdict and tab.is_disabled("Undo")
}

test "of several files that are dropped together, only the first opens" {
  tab = open_example()
  tab.add_file("rise.txt", "text/plain", rise_text)
  tab.add_file("pair.txt", "text/plain", pair_text)
  tab.drop_files(css(".studio"), ["rise.txt", "pair.txt"])
  settle()
  expect scene_size(tab) == ("12", "4") and saved_scene(tab) == scene_in(rise_text)
  press_button(tab, "Undo")
  expect verdict(tab) == example_verdict and tab.is_disabled("Undo")
}

test "a scene that's saved as a PNG opens again with the same pixels" {
  tab = open_example()
  choose(tab, "Save as PNG")
  png = tab.downloads()[0].body
  drop(tab, "two.txt", "text/plain", readme_text)
  drop(tab, "scene.png", "image/png", png)
  saved = saved_project(tab)
  expect saved.scene == example.castle().scene and saved.limits.slots == 3
}

test "a picture that's too large is refused, and transparency becomes black" {
  tab = open_example()
  drop(tab, "wide.png", "image/png", wide_png)
  expect tab.is_visible(
    "wide.png wasn’t opened. It’s 321 by 1, and a scene can be up to 320 pixels a side."
  )
  drop(tab, "sprite.png", "image/png", sprite_png)
  expect (color_at(tab, 0, 0), color_at(tab, 1, 0)) == (0x123456, 0)
}

test "opening a picture says so if its transparency was lost" {
  tab = open_example()
  drop(tab, "sprite.png", "image/png", sprite_png)
  expect tab.is_visible(
    "Opened sprite.png, and put black behind 1 transparent pixel. Undo brings back what you had."
  )
}

// A BMP file of one row, whose pixels are 0xAARRGGBB.
fn bitmap_of(pixels: [u32]) -> List<u8> {
  (header_size, pixels_at) = (108, 122)
  var bytes = concat(["BM"])
  file_header = [pixels_at + 4 * pixels.size, 0, pixels_at]

  // That's one plane of 32 bits, with masks for the channels.
  format = [header_size, pixels.size, 1, 0x20_0001, 3, 0, 0, 0, 0, 0]
  masks = [0xff0000, 0xff00, 0xff, 0xff000000]
  for word in file_header.list() + format.list() + masks.list() { bytes.put_le32(u32(word)) }
  bytes.grow_by(pixels_at - bytes.size, 0)
  for pixel in pixels { bytes.put_le32(pixel) }
  bytes
}

test "every pixel of a picture either opens as it was, or is counted in the notice" {
  set_time_limit(120s)
  tab = open_example()
  var rng = random.new(1)
  for alphas in [[255, 255], [255, 0], [255, 254], [1, 128]] {
    var pixels = List<u32>()
    for _ in 0..64 {
      pixels.push(u32(alphas[rng.below(2)] << 24 | rng.below(0x1000000)))
    }

    name = "{alphas[1]}.bmp"
    drop(tab, name, "image/bmp", bitmap_of(pixels))
    opened = saved_scene(tab)
    for i, pixel in pixels {
      expect pixel >> 24 < 255 or opened.items[i] == pixel & 0xffffff
    }

    lost = pixels.count(pixel => pixel >> 24 < 255)
    loss = if lost == 0 { "." } else { ", and put black behind {lost} transparent" }
    expect tab.screen().contains("Opened {name}{loss}")
  }
}

const wide_png: [u8] = embed "samples/wide.png"

test "a new scene is blank, and a size that's left empty or too large starts none" {
  set_time_limit(120s)
  tab = open_example()
  choose(tab, "New…")
  enter(tab, "Width", "")
  enter(tab, "Width", "999")
  expect scene_size(tab) == ("160", "144")
  tab.type("Width", "32")
  enter(tab, "Height", "16")
  expect scene_size(tab) == ("32", "16")
    and verdict(tab) == "The scene fits, 1 of 41 slots, 40 free"
  choose(tab, "Open the example")
  expect verdict(tab) == example_verdict
}

test "resizing keeps the top left of the art" {
  tab = open_example()
  choose(tab, "Resize…")
  tab.type("Width", "48")
  enter(tab, "Height", "160")
  expect scene_size(tab) == ("48", "160")
  expect color_at(tab, 32, 14) == 0xfff1c9 and color_at(tab, 4, 156) == 0x1b1740
}

test "the example, once it's made to fit, still fits when it's cropped" {
  set_time_limit(180s)
  tab = open_mended_example()
  whole = saved_scene(tab)
  for (width, height) in [(160, 143), (159, 144), (156, 140)] {
    choose(tab, "Resize…")
    tab.type("Width", "{width}")
    enter(tab, "Height", "{height}")
    expect verdict(tab).starts_with("The scene fits") and verdict(tab).contains(" of 41 slots")
    expect reading.read_sheet(download_export(tab)).rebuild() == whole.cut(0, 0, width, height)
    press_button(tab, "Undo")
  }
}

const checkerboard = """
  palette-fitter 1
  scene 6 4
  tile-size 4 4
  limits 1 2 1
  palette 0 #000000 #ffffff
  tile 0 0101 1010 0101 1010
  map 0:0 0:0
  """

test "a cell that hangs over the edge shares a whole cell's tile, and can be repainted as it" {
  set_time_limit(120s)
  tab = open_example()
  drop(tab, "checkerboard.txt", "text/plain", checkerboard)
  expect verdict(tab) == "The scene fits, 1 of 1 slot, 0 free"
  unspoiled = saved_scene(tab)

  tab.type("Paint color", "#000000")
  paint(tab, [(5, 0)])
  expect verdict(tab) == "1 tile doesn’t fit, 2 of 1 slot, 1 over"
  expect tab.attribute(css(".culprits"), "d") == "M5 0h1v1h-1z"
  press_button(tab, "Export")
  expect tab.has_text(css("dialog"), "can’t draw 1 marked tile") and not tab.is_visible("Download")
  press_button(tab, "Back to the scene")

  expect tab.texts(css(".offer.full strong")) == ["Make everything fit"]
  press_button(tab, css(".offer.full > button"))
  expect tab.has_text(css(".inspector"), "Previewing 1 changed pixel.")
  press_button(tab, "Apply")
  expect saved_scene(tab) == unspoiled
}

// The second cell shows only the tile's last two columns, which don't use entry 0.
const hidden_gap = """
  palette-fitter 1
  scene 6 4
  tile-size 4 4
  limits 2 3 1
  palette 0 #000000 #ffffff #ff0000
  palette 1 - #00ff00 #0000ff
  tile 0 0012 0021 0011 0012
  map 0:0 0:1h
  """

test "an export opens if only its hidden pixels point at an empty entry" {
  set_time_limit(120s)
  (black, white, red, green, blue) = (0, 0xffffff, 0xff0000, 0x00ff00, 0x0000ff)
  tab = open_example()
  drop(tab, "visible.txt", "text/plain", hidden_gap.replace("0:1h", "0:1"))
  expect tab.screen().contains("visible.txt wasn’t opened.") and tab.is_disabled("Undo")
  expect verdict(tab) == example_verdict

  drop(tab, "hidden.txt", "text/plain", hidden_gap)
  expect verdict(tab) == "The scene fits, 1 of 1 slot, 0 free"
  opened = saved_scene(tab)
  expect opened.items.chunks(6).list().map(row => row.map(color => Int(color))) == [
    [black, black, white, red, blue, green],
    [black, black, red, white, green, blue],
    [black, black, white, white, green, green],
    [black, black, white, red, blue, green],
  ]

  text = download_export(tab)
  choose(tab, "Open the example")
  drop(tab, "again.txt", "text/plain", text)
  expect saved_scene(tab) == opened
}
