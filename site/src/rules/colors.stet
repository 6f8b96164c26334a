// Colors, and pictures that are made of them.
import ./grid { Grid, Side }

// A color is 0xRRGGBB. Two are the same only if every bit is.
pub type Color = Int where 0 <= it <= 0xffffff

pub type Picture = Grid<Color>

pub fn from_channels(red: u8, green: u8, blue: u8) -> Color {
  Int(red) * 0x10000 + Int(green) * 0x100 + blue
}

pub fn channels(color: Color) -> (u8, u8, u8) {
  (u8(color / 0x10000), u8(color / 0x100 % 0x100), u8(color % 0x100))
}

pub fn to_hex(color: Color) -> Text { "#{color.hex(6)}" }

pub fn from_hex(text: Str) -> Color? {
  digits = try text.strip_prefix("#")
  if digits.size != 6 { return none }
  Color.of(try digits.parse_digits(16))
}

// Four bytes for each pixel, as a canvas has them.
pub fn to_rgba(picture: Picture) -> List<u8> {
  var bytes = List<u8>()
  for color in picture.items { bytes.put_be32(u32(color) << 8 | 0xff) }
  bytes
}

pub fn from_rgba(width: Side, height: Side, bytes: [u8]) -> Picture {
  Grid {
    width,
    height,
    items: bytes.chunks(4).list().map(it => from_channels(it[0], it[1], it[2])),
  }
}

// How unlike two colors look. The eye notices green most, and blue least.
pub fn distance(a: Color, b: Color) -> Int {
  (red_a, green_a, blue_a) = channels(a)
  (red_b, green_b, blue_b) = channels(b)
  (red, green, blue) = (Int(red_a) - red_b, Int(green_a) - green_b, Int(blue_a) - blue_b)
  3 * red * red + 4 * green * green + 2 * blue * blue
}

pub fn nearest(color: Color, among: [Color]) -> Color {
  claim among.has(result)

  among.min_by(other => distance(color, other)) else panic("there's a color to choose")
}

// A key that sorts colors into grays and then twelve hues, each from dark to light.
pub fn rainbow_order(color: Color) -> (Int, Int, Color) {
  (red, green, blue) = channels(color)
  brightest = max(red, max(green, blue))
  spread = Int(brightest) - min(red, min(green, blue))
  hue = if spread < 16 {
    -1
  } else if brightest == red {
    (2 * (Int(green) - blue)).floor_div(spread).floor_mod(12)
  } else if brightest == green {
    (2 * (Int(blue) - red)).floor_div(spread) + 4
  } else {
    (2 * (Int(red) - green)).floor_div(spread) + 8
  }

  (hue, distance(color, 0), color)
}

// How many of the pixels have each color, in the order that the colors first appear.
pub fn tally(pixels: [Color]) -> Map<Color, Int> {
  claim every color: Color { result.has(color) == pixels.has(color) }

  var counts = Map<Color, Int>()
  for color in pixels { counts.increment(color) }
  counts
}

// The different colors among the pixels, with the most used first.
pub fn by_use(pixels: [Color]) -> List<Color> {
  claim every color: Color { result.has(color) == pixels.has(color) }

  counts = tally(pixels)
  counts.keys().sorted_by(color => -counts[color])
}

// The positions at which two pictures of the same size differ.
pub fn differences(a: Picture, b: Picture) -> List<Int> {
  require a.items.size == b.items.size
  claim result == range_list(0, a.items.size).filter(i => a.items[i] != b.items[i])

  var positions = List<Int>()
  for i, color in a.items {
    if color != b.items[i] { positions.push(i) }
  }

  positions
}

expect to_hex(0x0a0b0c) == "#0a0b0c"
expect from_hex("#FFa000") == 0xffa000
expect from_hex("#fff") is none and from_hex("ffa000") is none and from_hex("#+fa000") is none

expect [0x0000ff, 0xff8888, 0x00ff00, 0xffffff, 0x880000].sorted_by(rainbow_order)
  == [0xffffff, 0x880000, 0xff8888, 0x00ff00, 0x0000ff]

expect by_use([7, 9, 9, 8, 9, 8]) == [9, 8, 7]

test "a color survives being written as text or split into channels" (color: Color) {
  expect from_hex(to_hex(color)) == color
  (red, green, blue) = channels(color)
  expect from_channels(red, green, blue) == color
}
