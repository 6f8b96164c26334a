// Works out which tiles a scene can't do without, and how much each of them is used.
import ../rules/colors { Picture }
import ../rules/grid { Extent, Flip }
import ../rules/tileset { Palette, Tile, Tileset }

// Looking up this many tiles is still quicker than trying every slot of a large game.
const most_encodings = 32

// A tile that the scene needs, with the first of the blocks that it draws, and their total weight.
pub data Wanted { tile: Tile, example: Picture, weight: Int = 0 }

// Leaves out each tile whose blocks the other tiles can all draw, starting from the last. The
// locked tiles come first. They cost nothing, so they're always there to draw with, and aren't
// listed.
pub fn wanted(tileset: Tileset, blocks: Map<Picture, Int>, locked_count: Int = 0) -> List<Wanted> {
  var choices = slots_that_draw(blocks.keys(), tileset)
  var drawn = List.filled(tileset.tiles.size, List<Int>())
  for number, slots in choices {
    for slot in slots { drawn[slot].push(number) }
  }

  for slot, numbers in reverse drawn {
    if slot < locked_count or numbers.any(number => choices[number].size == 1) { continue }
    for number in numbers { choices[number].swap_remove(slot) }
  }

  var found = Map<Int, Wanted>()
  for number, slots in choices {
    slot = slots.keys().min() else continue
    if slot < locked_count { continue }
    edit entry = found.get_or_insert_by(slot, () => {
      Wanted { tile: tileset.tiles[slot], example: blocks.key_at(number) }
    })

    entry.weight += blocks.value_at(number)
  }

  found.keys().sorted().map(slot => found[slot])
}

// For each block, the slots that draw it in some palette and flip.
pub fn slots_that_draw(blocks: [Picture], tileset: Tileset) -> List<Set<Int>> {
  views = Map.of(grid.extents_of(blocks), visible => (visible, views_of(tileset.tiles, visible)))
  blocks.map(block => {
    Set.of(tileset.palettes.flat_map(palette => slots_in(palette, block, views[block.extent()])))
  })
}

// The slots whose visible part has each look, in some flip.
type Views = Map<Tile, List<Int>>

fn views_of(tiles: [Tile], visible: Extent) -> Views {
  var views = Views()
  for slot, tile in tiles {
    for flip in Flip.all {
      views.get_or_insert(tile.flipped(flip).trimmed(visible), []).push(slot)
    }
  }

  views
}

fn slots_in(palette: Palette, block: Picture, views: Views) -> List<Int> {
  tile = palette.encode(block) else return []
  if not palette.repeats_a_color() { return views.get(tile) else [] }
  if encodings(block, tile, palette) is some(all) {
    return all.flat_map(it => views.get(it) else [])
  }

  var found = List<Int>()
  for seen, slots in views {
    if palette.shows(seen, block) { found.extend(slots) }
  }

  found
}

// Every tile that shows the block in this palette, given one, or none if there are too many to
// list.
fn encodings(block: Picture, first: Tile, palette: Palette) -> List<Tile>? {
  var found: List<Tile> = [first]
  for i, color in block.items {
    count = found.size
    for position, entry in palette.entries {
      if entry != color or position == first.items[i] { continue }
      if found.size + count > most_encodings { return none }
      for number in 0..count {
        var other = copy found[number]
        other.items[i] = position
        found.push(other)
      }
    }
  }

  found
}
