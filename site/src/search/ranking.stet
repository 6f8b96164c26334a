// Decides which tiles go without a slot when there are too few.
import ../rules/grid
import ../rules/limits { Limits }
import ../rules/tileset { Palette, Tile }
import ./demand { Wanted }
import ./likeness { Gallery, Likeness }

// Puts the new tiles in order for the slots, with the weightiest first. If there are too many,
// those at the end are the ones that would take the fewest pixels to repaint as another or a locked
// one.
pub fn rank(wanted: [Wanted], palettes: [Palette], limits: Limits, locked: [Tile]) -> List<Tile> {
  by_weight = wanted.sorted_by(it => -it.weight)
  tiles = by_weight.map(it => it.tile)
  room = limits.slots - locked.size
  if tiles.size <= room or room == 0 { return tiles }

  // Beyond a quarter of their pixels, two tiles aren't alike, and it doesn't matter by how much.
  gallery = Gallery(tiles + locked, grid.extents_of(wanted.map(it => it.example)))
  slots = grid.numbers(tiles.size)
  neighbors = slots.map(slot => {
    gallery.nearest(by_weight[slot].example, palettes, limits.tile_area() / 4, except: Size(slot))
  })

  cheapest_first = slots.sorted_by(slot => {
    pixel_count = neighbors[slot]?.difference else by_weight[slot].example.items.size
    (by_weight[slot].weight * pixel_count, -slot)
  })

  losers = choose_losers(cheapest_first, neighbors, tiles.size - room)
  slots.sorted_by(slot => losers.has(slot)).map(slot => tiles[slot])
}

fn choose_losers(cheapest_first: [Int], neighbors: [Likeness?], count: Int) -> Set<Int> {
  // Of two tiles that are each other's neighbor, one has to stay for the other to be repainted as.
  var losers = Set<Int>(), models = Set<Int>()
  for slot in cheapest_first {
    model = neighbors[slot]?.placement.slot else continue
    if losers.size == count or models.has(slot) or losers.has(model) { continue }
    losers.add(slot)
    models.add(model)
  }

  for slot in cheapest_first.sorted_by(slot => models.has(slot)) {
    if losers.size < count { losers.add(slot) }
  }

  losers
}
