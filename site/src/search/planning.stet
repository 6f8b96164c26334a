// The whole search, from a painted scene to the palettes and tiles that are proposed for it.
import ../rules/colors { Picture }
import ../rules/grid { Grid }
import ../rules/limits { Limits }
import ../rules/tileset { Palette, Tileset }
import ./demand { Wanted }
import ./families
import ./ordering
import ./packing { Group }
import ./ranking
import ./sharing

// Has every tile that the scene needs, even if there are too few slots. Those that come last are
// the ones to go without.
pub fn plan(scene: Picture, limits: Limits) -> Tileset {
  blocks = limits.blocks(scene)
  groups = packing.pack(blocks.items, limits)
  (palettes, wanted) = merge(weigh(blocks, scene, limits), groups, limits)
  Tileset { palettes, tiles: ranking.rank(wanted, palettes, limits) }
}

// The second search goes on from the first one's palettes, and is only taken if it saves a tile.
fn merge(
  blocks: Map<Picture, Int>,
  groups: [Group],
  limits: Limits,
) -> (List<Palette>, List<Wanted>) {
  housed =
    blocks.keys().filter(block => groups.any(group => block.items.all(color => group.has(color))))
  all_families = families.families_of(housed)
  palettes = ordering.order(groups, all_families, limits)
  tiles = all_families.flat_map(family => family.tiles(palettes))
  wanted = demand.wanted(Tileset { palettes, tiles }, blocks)
  if wanted.size == all_families.size { return (palettes, wanted) }

  shared = sharing.share(blocks.keys(), palettes)
  fewer = demand.wanted(shared, blocks)
  if fewer.size < wanted.size { (shared.palettes, fewer) } else { (palettes, wanted) }
}

// A block weighs one for each cell that has it. But a cell that hangs over the edge can't always be
// repainted as another tile, since its hidden pixels follow the edge, so that outweighs the rest.
fn weigh(blocks: Grid<Picture>, scene: Picture, limits: Limits) -> Map<Picture, Int> {
  var weights = Map<Picture, Int>()
  for position, block in blocks.items {
    corner = limits.corner_of(blocks.point_of(position))
    is_whole = scene.has(corner.x + block.width - 1, corner.y + block.height - 1)
    weights.get_or_insert(block, 0) += if is_whole { 1 } else { scene.items.size }
  }

  weights
}
