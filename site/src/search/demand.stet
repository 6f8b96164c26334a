// Works out which tiles a scene can't do without, and how much each of them is used.
import ../rules/colors { Picture }
import ../rules/grid { Flip }
import ../rules/tileset { Tile, Tileset }

// A tile that the scene needs, with the first of the blocks that it draws, and their total weight.
pub data Wanted { tile: Tile, example: Picture, weight: Int = 0 }

// Leaves out each tile whose blocks the other tiles can all draw, starting from the last.
pub fn wanted(tileset: Tileset, blocks: Map<Picture, Int>) -> List<Wanted> {
  var choices = slots_that_draw(blocks.keys(), tileset)
  var drawn = List.filled(tileset.tiles.size, List<Int>())
  for number, slots in choices {
    for slot in slots { drawn[slot].push(number) }
  }

  for slot, numbers in reverse drawn {
    if numbers.any(number => choices[number].size == 1) { continue }
    for number in numbers { choices[number].swap_remove(slot) }
  }

  var found = Map<Int, Wanted>()
  for number, slots in choices {
    slot = slots.keys().min() else continue
    edit entry = found.get_or_insert_by(slot, () => {
      Wanted { tile: tileset.tiles[slot], example: blocks.key_at(number) }
    })

    entry.weight += blocks.value_at(number)
  }

  found.keys().sorted().map(slot => found[slot])
}

// For each block, the slots that draw it in some palette and flip.
pub fn slots_that_draw(blocks: [Picture], tileset: Tileset) -> List<Set<Int>> {
  var views = Map<Tile, List<Int>>()
  for visible in grid.extents_of(blocks) {
    for slot, tile in tileset.tiles {
      for flip in Flip.all {
        views.get_or_insert(tile.flipped(flip).trimmed(visible), []).push(slot)
      }
    }
  }

  blocks.map(block => {
    tiles = tileset.palettes.filter_map(palette => palette.encode(block))
    Set.of(tiles.flat_map(tile => views.get(tile) else []))
  })
}
