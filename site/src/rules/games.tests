// The exports that tests share, and ways to read them.
import ./colors { Picture }
import ./limits { Limits }
import ./locks { Locks }
import ./reading

// A small game's palettes and tiles.
pub const game_text = """
  palette-fitter 1
  tile-size 4 4
  limits 3 3 3
  palette 0 #000000 #ffffff #ff0000
  palette 1 #0000ff #00ff00 #0000ff
  tile 0 1111 1001 1001 1111
  tile 1 0012 0021 0011 0012
  """

// A scene that the game can draw.
pub const scene_text = """
  palette-fitter 1
  scene 8 4
  tile-size 4 4
  limits 2 3 2
  palette 0 #ff0000 #ffffff #000000
  palette 1 #00ff00 #0000ff
  tile 0 2210 2201 2211 2210
  tile 1 1011 0111 0011 1011
  map 0:0 1:1
  """

pub fn without_tiles(text: Str) -> Text {
  text.lines().filter(line => not line.starts_with("tile ")).join("\n")
}

pub fn locks_in(text: Str) -> (Locks, Limits) {
  (tileset, limits) = reading.read_tileset(text) catch _ { panic("it can be read") }
  (locks.of(tileset, limits), limits)
}

pub fn scene_in(text: Str) -> Picture {
  sheet = reading.read_sheet(text) catch _ { panic("it can be read") }
  sheet.rebuild() else panic("it keeps its limits")
}

// An export's lines of one kind.
pub fn lines_of(keyword: Str, text: Str) -> List<Text> {
  text.lines().filter(line => line.starts_with("{keyword} ")).map(line => Text(line))
}

// The sample export in README.md.
pub const readme_text = """
  palette-fitter 1
  scene 8 4
  tile-size 4 4
  limits 2 2 3
  palette 0 #000000 #ff0000
  palette 1 #0000ff #ffffff
  tile 0 1100 1100 0000 0000
  map 0:0 0:1hv
  """

// One tile, in a palette of black, red, green and blue.
pub const four_text = """
  palette-fitter 1
  scene 4 4
  tile-size 4 4
  limits 1 4 1
  palette 0 #000000 #ff0000 #00ff00 #0000ff
  tile 0 0000 0011 0122 0123
  map 0:0
  """

// Two tiles, of which only the first has a palette that runs from light to dark.
pub const two_text = """
  palette-fitter 1
  scene 8 4
  tile-size 4 4
  limits 2 2 2
  palette 0 #00ff00 #ff0000
  palette 1 #0000ff #ffff00
  tile 0 0000 0110 0110 0000
  tile 1 0000 0000 0001 0011
  map 0:0 1:1
  """

// A scene that fills its slots. To be in order in them, two of its palettes get a color twice.
pub const tall_text = """
  palette-fitter 1
  scene 8 16
  tile-size 4 4
  limits 3 3 5
  palette 0 #994b12 #b1d1d1 #329624
  palette 1 #329624 #994b12 #000000
  palette 2 #329624 #b1d1d1
  tile 0 1111 1111 1111 1111
  tile 1 1001 1010 1100 1111
  tile 2 0011 1000 1111 1001
  tile 3 0022 0202 0220 2222
  map 1:1 0:0
  map 2:0 2:2
  map 3:1 0:1
  map 0:0 1:0
  """

// One tile in two ordered palettes, whose colors would all go in one.
pub const pair_text = """
  palette-fitter 1
  scene 8 4
  tile-size 4 4
  limits 2 4 1
  palette 0 #ffffff #ff0000 #000000
  palette 1 #ffffff #00ff00 #000000
  tile 0 2102 0111 1021 2111
  map 0:0 0:1
  """

// Two tiles that are a pixel from being one, which their palettes can't share in order.
pub const rise_text = """
  palette-fitter 1
  scene 12 4
  tile-size 4 4
  limits 2 3 2
  palette 0 #000000 #0000FF #FF0000
  palette 1 #00FF00 #FF0000
  tile 0 0000 1001 1100 1100
  tile 1 0000 1201 0011 0011
  map 0:1 0:1 1:0
  """
