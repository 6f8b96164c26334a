// The whole search, from a painted scene to the palettes and tiles that are proposed for it.
import ../rules/colors { Color, Picture }
import ../rules/fit { Fit }
import ../rules/lightness { rank }
import ../rules/limits { Limits }
import ../rules/locks { Locks, unlocked }
import ../rules/tileset { Palette, Tileset }
import ./aligning
import ./demand { Wanted }
import ./edges
import ./families { Family }
import ./packing { Group }
import ./ranking
import ./sharing

// Has every tile that the scene needs, after the locked ones, even if there are too few slots.
// Those that come last are the ones to go without.
pub fn plan(scene: Picture, limits: Limits, locks: Locks = unlocked) -> Tileset {
  claim result.tiles.size >= locks.tileset.tiles.size

  // The search never hears of a cell that the locks can draw, so that can't cost a slot.
  locked = locks.tileset
  blocks = fit.left_undrawn(limits.blocks(scene).items, locked)
  groups = packing.pack(blocks, limits, locked.palettes)
  (palettes, wanted) = merge(weigh(blocks), groups, limits, locks)
  Tileset {
    palettes: worth_listing(palettes, blocks, locks),
    tiles: copy locked.tiles + ranking.rank(wanted, palettes, limits, locked.tiles),
  }
}

// Another plan for a fit's scene, which starts from these palettes and has those that are numbered
// in `ordered` run from light to dark. It's none if the slots are too few for that.
pub fn plan_in_order(found: Fit, start: [Palette], ordered: [Int]) -> Tileset? {
  (limits, locks, locked) = (found.limits, found.locks, found.locks.tileset)
  var palettes = start.list()
  for number in ordered { palettes[number] = lightness.ordered(palettes[number]) }
  undrawn = fit.left_undrawn(limits.blocks(found.scene).items, locked)
  blocks = weigh(undrawn.filter(block => palettes.any(palette => palette.has_all(block.items))))
  first = first_tileset(palettes, whole_families(blocks.keys(), limits), limits, locks)
  var wanted = new_tiles(first, blocks, limits, locks)

  // Merging more tiles adds colors to the palettes, so it's done only if the slots call for it.
  free_slots = limits.slots - locked.tiles.size
  if wanted.size > free_slots {
    shared = sharing.share(blocks.keys(), palettes, limits, locks, light_to_dark: ordered)
    palettes = shared.palettes
    spare = Set.of(found.scene.items).keys()
    for number in ordered { fill_gaps(edit palettes[number], spare) }
    wanted = new_tiles(Tileset { ..shared, palettes }, blocks, limits, locks)
  }

  if wanted.size > free_slots { return none }
  Tileset {
    palettes: worth_listing(palettes, undrawn, locks),
    tiles: copy locked.tiles + ranking.rank(wanted, palettes, limits, locked.tiles),
  }
}

// A palette may skip an entry to line up with another, but in order its empty entries come last. So
// that one takes a spare color that belongs there, or else repeats the next.
fn fill_gaps(edit palette: Palette, spare: [Color]) {
  for gap in reverse 0..palette.entries.size - 1 {
    (none, some(next)) = (palette.entries[gap], palette.entries[gap + 1]) else continue
    previous = palette.entries[..gap].filter_map(entry => entry).last()
    between = spare.filter(color => {
      rank(color) < rank(next) and (previous is none or rank(previous) < rank(color))
    })

    palette.entries[gap] = between.max_by(color => rank(color)) else next
  }
}

// The second search goes on from the first one's palettes, and is only taken if it saves a tile.
fn merge(
  blocks: Map<Picture, Int>,
  groups: [Group],
  limits: Limits,
  locks: Locks,
) -> (List<Palette>, List<Wanted>) {
  housed =
    blocks.keys().filter(block => groups.any(group => block.items.all(color => group.has(color))))
  all_families = whole_families(housed, limits)
  palettes = aligning.align(groups, all_families, limits, locks.tileset.palettes)
  wanted = new_tiles(first_tileset(palettes, all_families, limits, locks), blocks, limits, locks)
  fewest = if locks.is_empty() { all_families.size } else { 0 }
  if wanted.size == fewest { return (palettes, wanted) }

  shared = sharing.share(blocks.keys(), palettes, limits, locks)
  fewer = new_tiles(shared, blocks, limits, locks)
  if fewer.size < wanted.size { (shared.palettes, fewer) } else { (palettes, wanted) }
}

fn whole_families(blocks: [Picture], limits: Limits) -> List<Family> {
  families.families_of(blocks.filter(block => block.extent() == limits.tile_extent()))
}

// The tiles that these palettes call for as they stand.
fn first_tileset(palettes: [Palette], all: [Family], limits: Limits, locks: Locks) -> Tileset {
  former = locks.former_tiles.filter(tile => tile.extent() == limits.tile_extent())
  Tileset { palettes, tiles: former + all.flat_map(family => family.tiles(palettes)) }
}

// What the blocks need besides the locked tiles, going by those that a search has found.
fn new_tiles(
  found: Tileset,
  blocks: Map<Picture, Int>,
  limits: Limits,
  locks: Locks,
) -> List<Wanted> {
  wanted = completed(found, blocks, limits, locks)
  if not found.palettes.any(palette => palette.repeats_a_color()) { return wanted }

  // The searches take the first entry that has a color, and another might let two tiles be one. So
  // the tiles that had such a choice are made again.
  settled = blocks.keys().filter(block => not has_choice(block, found.palettes))
  kept = demand.wanted(found, Map.of(settled, block => (block, 1))).map(it => it.tile)
  remade = completed(Tileset { ..found, tiles: kept }, blocks, limits, locks)
  if remade.size < wanted.size { remade } else { wanted }
}

fn has_choice(block: Picture, palettes: [Palette]) -> Bool {
  palettes.any(palette => {
    palette.has_all(block.items)
      and block.items.any(color => palette.positions(color).count_ones() > 1)
  })
}

fn completed(
  found: Tileset,
  blocks: Map<Picture, Int>,
  limits: Limits,
  locks: Locks,
) -> List<Wanted> {
  // With nothing locked and no color repeated, no whole block is left without a tile.
  is_plain = locks.is_empty() and not found.palettes.any(palette => palette.repeats_a_color())
  open = blocks.keys().filter(block => block.extent() != limits.tile_extent() or not is_plain)
  locked = locks.tileset.tiles
  all = edges.complete(Tileset { ..found, tiles: copy locked + found.tiles }, open, limits)
  demand.wanted(all, blocks, locked_count: locked.size)
}

// An empty palette is no addition to a game's own. But while some block has no palette, it's a
// place for that block's remedy.
fn worth_listing(palettes: [Palette], blocks: [Picture], locks: Locks) -> List<Palette> {
  if locks.is_empty() or blocks.any(block => not palettes.any(it => it.has_all(block.items))) {
    return palettes
  }

  locked_count = locks.tileset.palettes.size
  palettes[..locked_count].list()
    + palettes[locked_count..].filter(it => not it.colors().is_empty())
}

// A block weighs one for each cell that has it. The largest come first.
fn weigh(blocks: [Picture]) -> Map<Picture, Int> {
  var weights = Map<Picture, Int>()
  for block in blocks.sorted_by(block => -block.items.size) { weights.increment(block) }
  weights
}
