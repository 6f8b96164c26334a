// Decides which tiles go without a slot when there are too few.
import ../rules/grid
import ../rules/limits { Limits }
import ../rules/tileset { Tile }
import ./families { Wanted }
import ./likeness { Gallery }

// Puts the tiles in order for the slots, with the most used first. If there are too many, those at
// the end are the ones that would take the fewest pixels to repaint as one of the others.
pub fn rank(wanted: [Wanted], limits: Limits) -> List<Tile> {
  by_use = wanted.sorted_by(it => -it.cell_count)
  if by_use.size <= limits.slots { return by_use.map(it => it.tile) }

  losers = choose_losers(by_use, by_use.size - limits.slots, limits.tile_area())
  grid.numbers(by_use.size).sorted_by(slot => losers.has(slot)).map(slot => by_use[slot].tile)
}

fn choose_losers(wanted: [Wanted], count: Int, tile_area: Int) -> Set<Int> {
  gallery = Gallery(wanted.map(it => it.tile))

  // Beyond a third of their pixels, two tiles aren't alike, and it doesn't matter by how much.
  neighbors =
    grid.numbers(wanted.size).map(slot => gallery.neighbor(wanted[slot].tile, slot, tile_area / 3))
  cheapest_first = grid.numbers(wanted.size).sorted_by(slot => {
    (wanted[slot].cell_count * (neighbors[slot]?.1 else tile_area), -slot)
  })

  // Of two tiles that are each other's neighbor, one has to stay for the other to be repainted as.
  var losers = Set<Int>(), models = Set<Int>()
  for slot in cheapest_first {
    (neighbor, _) = neighbors[slot] else continue
    if losers.size == count or models.has(slot) or losers.has(neighbor) { continue }
    losers.add(slot)
    models.add(neighbor)
  }

  for slot in cheapest_first.sorted_by(slot => models.has(slot)) {
    if losers.size < count { losers.add(slot) }
  }

  losers
}
