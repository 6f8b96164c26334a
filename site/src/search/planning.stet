// The whole search, from a painted scene to the palettes and tiles that are proposed for it.
import ../rules/colors { Picture }
import ../rules/limits { Limits }
import ../rules/tileset { Palette, Tileset }
import ./families
import ./ordering
import ./packing
import ./ranking

// Has every tile that the scene needs, even if there are too few slots. Those that come last are
// the ones to go without.
pub fn plan(scene: Picture, limits: Limits) -> Tileset {
  blocks = limits.blocks(scene).items
  groups = packing.pack(blocks, limits)
  housed = blocks.filter(block => groups.any(group => block.items.all(color => group.has(color))))
  all_families = families.families_of(housed)
  palettes = ordering.order(groups, all_families, limits)
  tiles = ranking.rank(all_families.flat_map(family => family.tiles(palettes)), palettes, limits)
  Tileset { palettes, tiles }
}
