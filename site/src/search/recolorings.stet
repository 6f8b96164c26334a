// Finds the locked tiles that a block is a recoloring of.
import ../rules/colors { Color, Picture }
import ../rules/grid { Extent, Flip }
import ../rules/limits { Limits }
import ../rules/tileset { Palette, Tile }

// A sliver at the scene's edge is a recoloring of almost any tile, and trying them all would use up
// the search's allowance.
const most_recolorings = 32

// The visible part of a flipped tile. A pixel's leader is the first one that has the same position.
data View { tile: Tile, leaders: List<Int>, entry_count: Int }

// For each block, palettes in which some locked tile draws it. Each has just the entries that it
// takes.
pub fn of(blocks: [Picture], locked: [Tile], limits: Limits) -> List<List<Palette>> {
  tiles = locked.filter(tile => tile.items.all(position => position < limits.colors))
  views = Map.of(grid.extents_of(blocks), visible => (visible, views_of(tiles, visible)))
  blocks.map(block => {
    is_flat = block.items.all(color => color == block.items[0])
    var found = Set<Palette>()
    for view in views[block.extent()] {
      palette = palette_for(block, view, limits) else continue

      // A flat block would pass for any tile, by filling a palette with its one color.
      if is_flat and palette.repeats_a_color() { break }
      found.add(palette)
      if found.size == most_recolorings { break }
    }

    found.keys()
  })
}

// Those that take the fewest entries come first.
fn views_of(tiles: [Tile], visible: Extent) -> List<View> {
  views = tiles.flat_map(tile => Flip.all.map(flip => view_of(tile.flipped(flip).trimmed(visible))))
  views.sorted_by(view => view.entry_count)
}

fn view_of(tile: Tile) -> View {
  leaders = tile.items.map(position => tile.items.find(position) else panic("it's there"))
  View { tile, leaders, entry_count: grid.numbers(leaders.size).count(i => leaders[i] == i) }
}

fn palette_for(block: Picture, view: View, limits: Limits) -> Palette? {
  for i, leader in view.leaders {
    if block.items[i] != block.items[leader] { return none }
  }

  var entries = List<Color?>.filled(limits.colors, none)
  for i, position in view.tile.items { entries[position] = block.items[i] }
  Palette { entries }
}
