// Plans a scene again, with palettes that have to run from light to dark.
import ../../rules/colors { Color }
import ../../rules/fit { Fit }
import ../../rules/lightness { rank }
import ../../rules/tileset { Palette, Tileset, is_housed }
import ../planning { Planner }
import ../sharing

// Starts from these palettes, and has those that are numbered in `ordered` run from light to dark.
// It's none if the slots are too few for that.
pub fn replan(plain: Fit, start: [Palette], ordered: [Int]) -> Tileset? {
  (limits, locks) = (plain.limits, plain.locks)
  planner = Planner(plain.scene, limits, locks)
  var palettes = start.list()
  for number in ordered { palettes[number] = lightness.ordered(palettes[number]) }
  blocks = planning.weigh(planner.undrawn.filter(block => is_housed(block, palettes)))
  first = planner.first_tileset(palettes, planner.whole_families(blocks.keys()))
  var wanted = planner.new_tiles(first, blocks)

  // Merging more tiles adds colors to the palettes, so it's done only if the slots call for it.
  free_slots = limits.slots - locks.tileset.tiles.size
  if wanted.size > free_slots {
    shared = sharing.share(blocks.keys(), palettes, limits, locks, light_to_dark: ordered)
    palettes = shared.palettes
    spare = Set.of(plain.scene.items).keys()
    for number in ordered { fill_gaps(edit palettes[number], spare) }
    wanted = planner.new_tiles(Tileset { ..shared, palettes }, blocks)
  }

  if wanted.size > free_slots { none } else { planner.finish(palettes, wanted) }
}

// A palette may skip an entry to line up with another, but in order its empty entries come last. So
// that one takes a spare color that belongs there, or else repeats the next.
fn fill_gaps(edit palette: Palette, spare: [Color]) {
  for gap in reverse 0..palette.entries.size - 1 {
    (none, some(next)) = (palette.entries[gap], palette.entries[gap + 1]) else continue
    previous = palette.entries[..gap].filter_map(entry => entry).last()
    between = spare.filter(color => {
      rank(color) < rank(next) and (previous is none or rank(previous) < rank(color))
    })

    palette.entries[gap] = between.max_by(color => rank(color)) else next
  }
}
