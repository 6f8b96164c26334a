import ../search/planning
import ./colors { Color, Picture }
import ./grid { Grid }
import ./limits { Limits }
import ./screens { Screen }
import ./sketches { Doodle, budget, palette, sketch }
import ./tileset { Tileset }

fn scene() -> Picture {
  sketch([
    "baaa aaab cccc cccc",
    "bbaa aabb cccc cccc",
    "aaaa aaaa ddcc ccdd",
    "aaaa aaaa dccc cccd",
  ])
}

fn corner_fit(limits: Limits) -> Fit {
  corner = Grid<Size> {
    width: 4,
    height: 4,
    items: [2, 0, 0, 0, 2, 2, 0, 0, 0, 0, 0, 0, 0, 0, 0, 0],
  }

  Fit(scene(), limits, Tileset { palettes: [palette("a_b"), palette("c_d")], tiles: [corner] })
}

const example = """
  palette-fitter 1
  scene 16 4
  tile-size 4 4
  limits 2 3 1 // palettes, colors in each, slots

  // A palette's colors are numbered from 0. A dash is an unused entry.
  palette 0 #000061 - #000062
  palette 1 #000063 - #000064

  // Each word is a row of a tile, and each hex digit is the number of a color.
  tile 0 2000 2200 0000 0000

  // Each cell is tile:palette, with h if it's flipped across and v if it's flipped down.
  map 0:0 0:0h 0:1v 0:1hv

  """

test "an export has the palettes, the tiles and the map" {
  expect text_of(corner_fit(budget(2, 3, 1))) == example
  expect reading.read_sheet(example).rebuild() == scene()
  expect reading.read_sheet(example.replace("\n", "\r\n")).rebuild() == scene()
}

test "a scene with an unfitted cell isn't exported" {
  expect text_of(corner_fit(budget(1, 3, 1))) is none
}

test "any scene that fits is rebuilt exactly from its export" (doodle: Doodle) {
  limits = Limits { ..doodle.limits(), colors: 6, slots: 12 }
  text = text_of(Fit(doodle.scene(), limits, planning.plan(doodle.scene(), limits)))
  expect reading.read_sheet(text else "").rebuild() == doodle.scene()
}

test "all sixteen positions of a palette are written as one digit each" {
  rainbow: Picture = grid.filled_by(4, 4, (x, y) => Color(4 * y + x))
  text = text_of(Fit(rainbow, budget(1, 16, 1), planning.plan(rainbow, budget(1, 16, 1))))
  expect (text else "").contains("tile 0 0123 4567 89ab cdef")
}

test "the largest scenes are exported, in the smallest tiles and the largest" {
  set_time_limit(120s)
  for side in [4, 32] {
    limits = Limits { tile_width: side, tile_height: side, palettes: 16, colors: 16, slots: 2048 }
    scene = Screen {
      width: 320,
      height: 320,
      limits: Limits { ..limits, palettes: 1 },
      stock_size: 16,
    }.draw(1)

    text = text_of(Fit(scene, limits, planning.plan(scene, limits))) else panic("it didn't fit")
    expect text.contains(if side == 4 { "tile 1900 " } else { "tile 90 " })
    expect reading.read_sheet(text).rebuild() == scene
  }
}

fn complaint(text: Str) -> Text {
  _ = reading.read_sheet(text) catch problem { return problem.explanation() }
  "none"
}

test "a damaged export is refused with the line that's wrong" {
  expect complaint("") == "It ends where it should have “palette-fitter 1”."
  expect complaint(example.replace("scene 16", "scene 321")).starts_with("Line 2 ")
  expect complaint(example.replace("#000064", "#64")) == "Line 8 should have palette 1."
  expect complaint(example.replace("palette 1", "palette 2")) == "Line 8 should have palette 1."
  expect complaint(example.replace("2200", "220")) == "Line 11 should have tile 0."
  expect complaint(example.replace(" 0:1hv", "")) == "Line 14 should have a map row of 4 cells."
  expect complaint(example.replace("0:1hv", "0:1x")).starts_with("Line 14 ")
  expect complaint(example + "map 0:0").starts_with("Line 15 should have nothing")
}

test "an export that breaks its limits, or names what isn't there, has no scene" {
  for (good, bad) in [
    ("2 3 1", "1 3 1"), ("2 3 1", "2 2 1"), ("0:1v", "1:1v"), ("0:1v", "0:2v"), ("2200", "2100"),
  ] {
    expect reading.read_sheet(example.replace(good, bad)).rebuild() is none
  }
}

test "no change to one byte of an export causes a panic" (position: u16, byte: u8) {
  var bytes = example.bytes.list()
  bytes[position % bytes.size] = byte
  sheet = reading.read_sheet(bytes.utf8_lossy()) catch _ { return }
  _ = sheet.rebuild()
}
