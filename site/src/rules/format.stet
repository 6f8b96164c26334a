// What an export means to someone who loads it into a game, as README.md tells them. It calls none
// of the code that flips, draws or joins, so a slip there can't change it too.
import ./colors { Color, Picture }
import ./grid { Flip }
import ./sheet { Sheet }
import ./tileset { Palette, Placement, Tile, Tileset }

pub spec fn letters(flip: Flip) -> Str {
  match flip {
    :unflipped => ""
    :across => "h"
    :down => "v"
    :both => "hv"
  }
}

// How a cell of the map is written.
pub spec fn cell_word(cell: Placement) -> Str { "{cell.slot}:{cell.palette}{letters(cell.flip)}" }

pub spec fn has_flip(word: Str, flip: Flip) -> Bool {
  word.has('h') == letters(flip).has('h') and word.has('v') == letters(flip).has('v')
}

// The color at a point of a cell. An h mirrors the tile left to right, and a v turns it upside
// down.
pub spec fn cell_color(tile: Tile, palette: Palette, flip: Flip, x: Int, y: Int) -> Color? {
  column = if letters(flip).has('h') { tile.width - 1 - x } else { x }
  row = if letters(flip).has('v') { tile.height - 1 - y } else { y }
  position = try tile.items.get(row * tile.width + column)
  try palette.entries.get(position)
}

// A block is the part of a cell that's in the scene, which is its top left.
pub spec fn cell_shows(tile: Tile, palette: Palette, flip: Flip, block: Picture) -> Bool {
  block.width <= tile.width and block.height <= tile.height and every y in 0..block.height {
    every x in 0..block.width {
      cell_color(tile, palette, flip, x, y) == block.items[y * block.width + x]
    }
  }
}

// The color at a point of the scene.
pub spec fn scene_color(sheet: Sheet, x: Int, y: Int) -> Color? {
  (width, height) = (sheet.limits.tile_width, sheet.limits.tile_height)
  cell = try sheet.map.items.get(y / height * sheet.map.width + x / width)
  tile = try sheet.tileset.tiles.get(cell.slot)
  palette = try sheet.tileset.palettes.get(cell.palette)
  cell_color(tile, palette, cell.flip, x % width, y % height)
}

pub spec fn shows(sheet: Sheet, scene: Picture) -> Bool {
  sheet.width == scene.width and sheet.height == scene.height and every y in 0..scene.height {
    every x in 0..scene.width { scene_color(sheet, x, y) == scene.items[y * scene.width + x] }
  }
}

pub spec fn keeps_limits(sheet: Sheet) -> Bool {
  (limits, palettes, tiles) = (sheet.limits, sheet.tileset.palettes, sheet.tileset.tiles)
  palettes.size <= limits.palettes
    and tiles.size <= limits.slots
    and every palette in palettes { palette.entries.size <= limits.colors }
    and every tile in tiles {
      (tile.width, tile.height) == (limits.tile_width, limits.tile_height)
    }
}

// Each locked color and tile is unchanged, and at its own number.
pub spec fn keeps_locked(tileset: Tileset, locked: Tileset) -> Bool {
  locked.palettes.size <= tileset.palettes.size
    and locked.tiles.size <= tileset.tiles.size
    and every number, palette in locked.palettes { keeps_colors(tileset.palettes[number], palette) }
    and every slot, tile in locked.tiles { tileset.tiles[slot] == tile }
}

pub spec fn keeps_colors(palette: Palette, locked: Palette) -> Bool {
  every position, entry in locked.entries {
    entry is none or (position < palette.entries.size and palette.entries[position] == entry)
  }
}

// The lightest color is first and the empty entries last. Of two that are equally light, the one
// with the greater number is first.
pub spec fn runs_light_to_dark(palette: Palette) -> Bool {
  every later, second in palette.entries {
    every earlier in 0..later { may_precede(palette.entries[earlier], second) }
  }
}

spec fn may_precede(first: Color?, second: Color?) -> Bool {
  darker = second else return true
  lighter = first else return false
  luma(lighter) > luma(darker) or (luma(lighter) == luma(darker) and lighter >= darker)
}

spec fn luma(color: Color) -> Int {
  299 * (color / 0x10000) + 587 * (color / 0x100 % 0x100) + 114 * (color % 0x100)
}
