// The palettes and tiles that a game already has, which scenes are fitted around.
import json { Json }
import ./colors { Color }
import ./grid { Grid, Side }
import ./limits { Limits }
import ./tileset { Palette, Tile, Tileset }

// If only palettes are locked, `former_tiles` are those that the scene fitted with at the time.
// They aren't locked. The search is offered them, since it might not find as few again.
pub data Locks { tileset: Tileset, former_tiles: List<Tile> = [] }

pub const unlocked = Locks { tileset: Tileset { palettes: [], tiles: [] } }

// The empty entries at the ends of the palettes are left off, as far as no tile uses them, so that
// they don't stand in the way of a lower limit.
pub fn of(tileset: Tileset, limits: Limits) -> Locks {
  require tileset.obeys(limits)

  after_colors = tileset.palettes.map(it => (it.entries.find_last_where(is_filled) else -1) + 1)
  after_digits = tileset.tiles.map(tile => (tile.items.max() else 0) + 1)
  size = min((after_colors + after_digits).max() else 0, limits.colors)
  Locks { tileset: Tileset { ..tileset, palettes: tileset.palettes.map(it => it.resized(size)) } }
}

fn is_filled(entry: Color?) -> Bool { entry is not none }

pub fn Locks.is_empty(self) -> Bool { @tileset.palettes.is_empty() and @tileset.tiles.is_empty() }

pub fn Locks.summary(self) -> Text {
  palettes = @tileset.palettes.size.with_noun("palette", "palettes")
  if @tileset.tiles.is_empty() { return palettes }
  "{palettes} and {@tileset.tiles.size.with_noun("tile", "tiles")}"
}

pub fn Locks.first_color(self) -> Color? {
  @tileset.palettes.flat_map(palette => palette.colors()).first()
}

// Why these limits couldn't hold what's locked, or none if they can.
pub fn Locks.objection(self, limits: Limits) -> Text? {
  claim (result is none) == @tileset.obeys(limits)

  (palettes, tiles) = (@tileset.palettes, @tileset.tiles)
  if tiles.first_where(it => it.extent() != limits.tile_extent()) is some(tile) {
    return "The locked tiles are {tile.width} by {tile.height}."
  }

  if palettes.size > limits.palettes { return "{palettes.size} palettes are locked." }
  if palettes.first_where(it => it.entries.size > limits.colors) is some(palette) {
    return "The locked palettes take {palette.entries.size} colors each."
  }

  if tiles.size > limits.slots { return "{tiles.size.with_commas()} tiles are locked." }
  none
}

// A browser keeps about 5 MB for a site, so a tile is saved with just one hex digit for each pixel.
pub data SavedTile is Json { width: Side, digits: Text }

pub data Saved is Json {
  palettes: List<List<Color?>>,
  tiles: List<SavedTile>,
  former_tiles: List<SavedTile>,
}

pub Locks is StandIn {
  fn stand_in(self) -> Saved {
    Saved {
      palettes: @tileset.palettes.map(palette => palette.entries),
      tiles: @tileset.tiles.map(save_tile),
      former_tiles: @former_tiles.map(save_tile),
    }
  }

  fn from_stand_in(take value: Saved) -> Locks? {
    palettes = value.palettes.map(entries => Palette { entries })
    Locks {
      tileset: Tileset { palettes, tiles: try load_tiles(value.tiles) },
      former_tiles: try load_tiles(value.former_tiles),
    }
  }
}

fn save_tile(tile: Tile) -> SavedTile {
  SavedTile { width: tile.width, digits: tile.items.map(position => position.hex(1)).join("") }
}

fn load_tiles(saved: [SavedTile]) -> List<Tile>? {
  var tiles = List<Tile>()
  for SavedTile { width, digits } in saved {
    var items = List<Size>()
    for digit in digits.bytes { items.push(Size(try digit.to_digit(16))) }
    if items.size % width != 0 { return none }
    tiles.push(Grid { width, height: try Side.of(items.size / width), items })
  }

  tiles
}
