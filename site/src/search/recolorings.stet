// Finds the locked tiles that a block is a recoloring of.
import ../rules/colors { Color, Picture }
import ../rules/grid { Extent, Flip }
import ../rules/limits { Limits }
import ../rules/tileset { Palette, Tile, Tileset }

// A sliver at the scene's edge is a recoloring of almost any tile, and trying them all would use up
// the search's allowance.
const most_recolorings = 32

// The visible part of a flipped tile. A pixel's leader is the first one that has the same position.
data View { tile: Tile, leaders: List<Int> }

// For each block, palettes in which some locked tile draws it. Each has just the entries that it
// takes.
pub fn of(blocks: [Picture], locked: Tileset, limits: Limits) -> List<List<Palette>> {
  tiles = locked.tiles.filter(tile => tile.items.all(position => position < limits.colors))
  views = Map.of(grid.extents_of(blocks), visible => (visible, views_of(tiles, visible)))
  blocks.map(block => {
    var found = Set<Palette>()
    for view in views[block.extent()] {
      palette = palette_for(block, view, limits) else continue
      if not palette.repeats_a_color() or locked.palettes.any(it => repeats_like(palette, it)) {
        found.add(palette)
      }

      if found.size == most_recolorings { break }
    }

    found.keys()
  })
}

fn views_of(tiles: [Tile], visible: Extent) -> List<View> {
  tiles.flat_map(whole => Flip.all.map(flip => {
    tile = whole.flipped(flip).trimmed(visible)
    leaders = tile.items.map(position => tile.items.find(position) else panic("it's there"))
    View { tile, leaders }
  }))
}

fn palette_for(block: Picture, view: View, limits: Limits) -> Palette? {
  for i, leader in view.leaders {
    if block.items[i] != block.items[leader] { return none }
  }

  var entries = List<Color?>.filled(limits.colors, none)
  for i, position in view.tile.items { entries[position] = block.items[i] }
  Palette { entries }
}

// Whether the entries that are filled have the same color just where the locked palette's do.
// Without this, a flat block would pass for any tile, and fill a palette with its one color.
fn repeats_like(palette: Palette, locked: Palette) -> Bool {
  filled = grid.numbers(palette.entries.size).filter(i => palette.entries[i] is not none)
  filled.all(a => filled.all(b => {
    are_same = a == b or (locked.color(a) is not none and locked.color(a) == locked.color(b))
    are_same == (palette.entries[a] == palette.entries[b])
  }))
}
