// The whole search, from a painted scene to the palettes and tiles that are proposed for it.
import ../rules/colors { Picture }
import ../rules/limits { Limits }
import ../rules/tileset { Palette, Tileset }
import ./demand { Wanted }
import ./edges
import ./families
import ./ordering
import ./packing { Group }
import ./ranking
import ./sharing

// Has every tile that the scene needs, even if there are too few slots. Those that come last are
// the ones to go without.
pub fn plan(scene: Picture, limits: Limits) -> Tileset {
  blocks = limits.blocks(scene)
  groups = packing.pack(blocks.items, limits)
  (palettes, wanted) = merge(weigh(blocks.items), groups, limits)
  Tileset { palettes, tiles: ranking.rank(wanted, palettes, limits) }
}

// The second search goes on from the first one's palettes, and is only taken if it saves a tile.
fn merge(
  blocks: Map<Picture, Int>,
  groups: [Group],
  limits: Limits,
) -> (List<Palette>, List<Wanted>) {
  housed =
    blocks.keys().filter(block => groups.any(group => block.items.all(color => group.has(color))))
  all_families =
    families.families_of(housed.filter(block => block.extent() == limits.tile_extent()))
  palettes = ordering.order(groups, all_families, limits)
  tiles = all_families.flat_map(family => family.tiles(palettes))
  wanted = demand.wanted(edges.complete(Tileset { palettes, tiles }, blocks.keys(), limits), blocks)
  if wanted.size == all_families.size { return (palettes, wanted) }

  shared = sharing.share(blocks.keys(), palettes, limits)
  fewer = demand.wanted(edges.complete(shared, blocks.keys(), limits), blocks)
  if fewer.size < wanted.size { (shared.palettes, fewer) } else { (palettes, wanted) }
}

// A block weighs one for each cell that has it. The largest come first.
fn weigh(blocks: [Picture]) -> Map<Picture, Int> {
  var weights = Map<Picture, Int>()
  for block in blocks.sorted_by(block => -block.items.size) { weights.increment(block) }
  weights
}
