// The steps that every fit takes, from a painted scene to the palettes and tiles that are proposed
// for it: packing the colors, aligning the palettes, sharing tiles and ranking them. Only a ticked
// fit goes on to those in light_to_dark/.
import ../rules/colors { Picture }
import ../rules/fit
import ../rules/limits { Limits }
import ../rules/locks { Locks, unlocked }
import ../rules/tileset { Palette, Tileset, is_housed }
import ./aligning
import ./demand { Wanted }
import ./edges
import ./families { Family }
import ./packing
import ./ranking
import ./sharing

// Has every tile that the scene needs, after the locked ones, even if there are too few slots.
// Those that come last are the ones to go without.
pub fn plan(scene: Picture, limits: Limits, locks: Locks = unlocked) -> Tileset {
  claim result.tiles.size >= locks.tileset.tiles.size

  planner = Planner(scene, limits, locks)
  groups = packing.pack(planner.undrawn, limits, locks.tileset.palettes)
  (palettes, wanted) = planner.merge(packing.palettes_of(groups, limits, locks.tileset.palettes))
  planner.finish(palettes, wanted)
}

// What a plan starts from. It has only the blocks that the locks leave undrawn, so the others can't
// cost a slot.
pub type Planner { limits: Limits, locks: read Locks, pub readonly undrawn: List<Picture> }

pub fn Planner.new(scene: Picture, limits: Limits, locks: Locks) -> Planner {
  Planner { limits, locks, undrawn: fit.left_undrawn(limits.blocks(scene).items, locks.tileset) }
}

// The plan that has these palettes, and these tiles after the locked ones.
pub fn Planner.finish(self, palettes: [Palette], wanted: [Wanted]) -> Tileset {
  locked = @locks.tileset.tiles
  Tileset {
    palettes: @worth_listing(palettes),
    tiles: copy locked + ranking.rank(wanted, palettes, @limits, locked),
  }
}

// The second search goes on from the first one's palettes, and is only taken if it saves a tile.
fn Planner.merge(self, packed: [Palette]) -> (List<Palette>, List<Wanted>) {
  blocks = weigh(@undrawn)
  all_families = @whole_families(blocks.keys().filter(block => is_housed(block, packed)))
  palettes = aligning.align(packed, all_families, @locks.tileset.palettes)
  wanted = @new_tiles(@first_tileset(palettes, all_families), blocks)
  fewest = if @locks.is_empty() { all_families.size } else { 0 }
  if wanted.size == fewest { return (palettes, wanted) }

  shared = sharing.share(blocks.keys(), palettes, @limits, @locks)
  fewer = @new_tiles(shared, blocks)
  if fewer.size < wanted.size { (shared.palettes, fewer) } else { (palettes, wanted) }
}

pub fn Planner.whole_families(self, blocks: [Picture]) -> List<Family> {
  families.families_of(blocks.filter(block => block.extent() == @limits.tile_extent()))
}

// The tiles that these palettes call for as they stand.
pub fn Planner.first_tileset(self, palettes: [Palette], all: [Family]) -> Tileset {
  former = @locks.former_tiles.filter(tile => tile.extent() == @limits.tile_extent())
  Tileset { palettes, tiles: former + all.flat_map(family => family.tiles(palettes)) }
}

// What the blocks need besides the locked tiles, going by those that a search has found.
pub fn Planner.new_tiles(self, found: Tileset, blocks: Map<Picture, Int>) -> List<Wanted> {
  wanted = @completed(found, blocks)
  if not found.palettes.any(palette => palette.repeats_a_color()) { return wanted }

  // The searches take the first entry that has a color, and another might let two tiles be one. So
  // the tiles that had such a choice are made again.
  settled = blocks.keys().filter(block => not has_choice(block, found.palettes))
  kept = demand.wanted(found, Map.of(settled, block => (block, 1))).map(it => it.tile)
  remade = @completed(Tileset { ..found, tiles: kept }, blocks)
  if remade.size < wanted.size { remade } else { wanted }
}

fn has_choice(block: Picture, palettes: [Palette]) -> Bool {
  palettes.any(palette => {
    palette.has_all(block.items)
      and block.items.any(color => palette.positions(color).count_ones() > 1)
  })
}

fn Planner.completed(self, found: Tileset, blocks: Map<Picture, Int>) -> List<Wanted> {
  // With nothing locked and no color repeated, no whole block is left without a tile.
  is_simple = @locks.is_empty() and not found.palettes.any(palette => palette.repeats_a_color())
  open = blocks.keys().filter(block => block.extent() != @limits.tile_extent() or not is_simple)
  locked = @locks.tileset.tiles
  all = edges.complete(Tileset { ..found, tiles: copy locked + found.tiles }, open, @limits)
  demand.wanted(all, blocks, locked_count: locked.size)
}

// An empty palette is no addition to a game's own. But while some block has no palette, it's a
// place for that block's remedy.
fn Planner.worth_listing(self, palettes: [Palette]) -> List<Palette> {
  if @locks.is_empty() or @undrawn.any(block => not is_housed(block, palettes)) { return palettes }

  locked_count = @locks.tileset.palettes.size
  palettes[..locked_count].list()
    + palettes[locked_count..].filter(it => not it.colors().is_empty())
}

// A block weighs one for each cell that has it. The largest come first.
pub fn weigh(blocks: [Picture]) -> Map<Picture, Int> {
  var weights = Map<Picture, Int>()
  for block in blocks.sorted_by(block => -block.items.size) { weights.increment(block) }
  weights
}
