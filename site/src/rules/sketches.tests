// Small scenes for tests to work on.
import random
import ./colors { Color, Picture }
import ./grid { Grid, Side }
import ./limits { ColorCount, Limits, PaletteCount, SlotCount }
import ./locks { Locks }
import ./tileset { Palette, Tileset }

// Each letter is a pixel, whose color is the letter's code, so a later letter is lighter. Spaces
// only help the reader.
pub fn sketch(rows: [Str]) -> Picture {
  pixels = rows.flat_map(row => inks(row.replace(" ", "")))
  Grid { width: Side(pixels.size / rows.size), height: Side(rows.size), items: pixels }
}

pub fn inks(letters: Str) -> List<Color> { letters.bytes.map(letter => Color(letter)) }

// An underscore is an unused entry.
pub fn palette(letters: Str) -> Palette {
  Palette {
    entries: letters.bytes.map(letter => if letter == '_' { none } else { some(Color(letter)) }),
  }
}

// Limits for tiles of 4 by 4.
pub fn budget(palettes: PaletteCount, colors: ColorCount, slots: SlotCount) -> Limits {
  Limits { tile_width: 4, tile_height: 4, palettes, colors, slots }
}

type UpTo4 = Int where 0 <= it <= 4
type UpTo15 = Int where 0 <= it <= 15

data Dab { x: UpTo15, y: UpTo15, width: UpTo4, height: UpTo4, color: UpTo4 }

// A small scene and tight limits, for generated tests. Its tiles needn't divide it evenly.
pub data Doodle {
  dabs: List<Dab>,
  cropped: (UpTo4, UpTo4),
  tile: (Bool, Bool),
  palettes: UpTo4,
  colors: UpTo4,
  slots: UpTo15,
}

pub fn Doodle.scene(self) -> Picture {
  var scene: Picture = grid.filled_by(16 - @cropped.0, 12 - @cropped.1, (_, _) => Color(0))
  for dab in @dabs {
    color = Color(0x203040 * (dab.color + 1))
    scene.paste(grid.filled_by(dab.width + 1, dab.height + 1, (_, _) => color), dab.x, dab.y)
  }

  scene
}

pub fn Doodle.limits(self) -> Limits {
  Limits {
    tile_width: if @tile.0 { 5 } else { 4 },
    tile_height: if @tile.1 { 7 } else { 4 },
    palettes: @palettes + 1,
    colors: @colors + 2,
    slots: @slots + 1,
  }
}

// A doodle, with locks that its limits have just a little room beyond, or none. The palettes have
// the doodle's colors, and may repeat some or have gaps.
pub data LockedDoodle {
  doodle: Doodle,
  seed: u16,
  spare_palettes: Bool,
  spare_slots: UpTo4,
  has_tiles: Bool,
}

pub fn LockedDoodle.scene(self) -> Picture { @doodle.scene() }

pub fn LockedDoodle.limits(self) -> Limits {
  limits = @doodle.limits()
  Limits {
    ..limits,
    palettes: limits.palettes + if @spare_palettes { 1 } else { 0 },
    slots: limits.slots + @spare_slots / 2,
  }
}

pub fn LockedDoodle.locks(self) -> Locks {
  limits = @doodle.limits()
  var rng = random.new(@seed), palettes = List<Palette>()
  for _ in 0..limits.palettes {
    var entries = List<Color?>()
    for _ in 0..limits.colors {
      shade = rng.below(8)
      entries.push(if shade < 6 { Color(0x203040 * shade) } else { none })
    }

    palettes.push(Palette { entries })
  }

  // The tiles are the doodle's own shapes, so that they often draw it or nearly do.
  blocks = limits.blocks(@scene()).items
  var tiles = List<Grid<Size>>()
  for _ in 0..if @has_tiles { limits.slots } else { 0 } {
    block = blocks[rng.below(blocks.size)].cut(0, 0, limits.tile_width, limits.tile_height)
    shift = rng.below(limits.colors)
    tiles.push(block.map(color => Size((color / 0x203040 + shift) % limits.colors)))
  }

  Locks { tileset: Tileset { palettes, tiles } }
}
