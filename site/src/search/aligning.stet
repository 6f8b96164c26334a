// Decides where in its palette each color goes. Two blocks that differ only in color can share a
// tile only if their palettes hold the matching colors at the same positions.
import random { Rng }
import ../rules/grid
import ../rules/tileset { Palette }
import ./families { Coloring, Family, Indexing }

// The allowance counts how often a member is tried against a palette.
const aligning_allowance = 600_000

// The search ends after this many rounds in a row that save nothing.
const patience = 20

// Keeps making the moves that save a tile. A move may copy a color into a palette's spare room, but
// never takes one out or moves a locked one.
pub fn align(palettes: [Palette], all_families: [Family], locked: [Palette] = []) -> List<Palette> {
  // A family with many colors says the most about how the palettes should line up.
  shared = all_families
    .filter(family => family.members.size > 1)
    .sorted_by(family => -family.region_count())
  var search = Search {
    families: shared,
    palettes,
    locked,
    tile_count: count_tiles(shared, palettes),
  }

  var idle_rounds = 0
  while idle_rounds < patience {
    before = search.tile_count
    search.is_stuck = idle_rounds > 0
    if not search.is_stuck {
      for family in shared { search.merge_tiles(family) }
    }

    // These moves may spend spare room, so they wait until the others save nothing.
    if search.tile_count == before {
      for family in shared { search.merge(family) }
    }

    idle_rounds = if search.tile_count < before { 0 } else { idle_rounds + 1 }
  }

  search.palettes
}

type Search {
  families: List<Family>,
  palettes: List<Palette>,
  locked: List<Palette> = [],
  tile_count: Int,
  allowance: Int = aligning_allowance,
  is_stuck: Bool = false,

  // The seed is fixed, so that a scene always gets the same palettes.
  coin: Rng = random.new(1),
}

// Tries to get each member onto one of the other tiles that its family already needs.
fn Search.merge(edit self, family: Family) {
  for member in family.members {
    if @allowance <= 0 { return }
    @allowance -= family.members.size * @palettes.size
    own = member.indexings(@palettes)
    if own.is_empty() { continue }
    for indexing in family.indexings(@palettes) {
      if own.has(indexing) { continue }
      if member.colorings.any(coloring => @try_lining_up(coloring, indexing)) { break }
    }
  }
}

// Two sets of palettes may each be lined up, but not with each other, and then moving any one
// palette saves nothing. So this moves all those that draw one tile, to make them draw another.
fn Search.merge_tiles(edit self, family: Family) {
  if @allowance <= 0 { return }
  @allowance -= family.members.size * @palettes.size
  [dropped, .., kept] = family.indexings(@palettes) else return
  colorings = family.members.flat_map(member => member.colorings)
  var trial = @palettes.map(palette => {
    coloring = colorings.first_where(it => palette.positions_of(it) == dropped) else return palette
    lined_up(palette, coloring, kept) else palette
  })

  for number, locked in @locked {
    if not trial[number].keeps(locked) { trial[number] = @palettes[number] }
  }

  @allowance -= @families.sum(it => it.members.size) * trial.size
  tile_count = count_tiles(@families, trial)
  if tile_count < @tile_count {
    @palettes = trial
    @tile_count = tile_count
  }
}

// Returns true if some palette was changed to show the coloring by this indexing.
fn Search.try_lining_up(edit self, coloring: Coloring, indexing: Indexing) -> Bool {
  // Spare room is scarce, so start with the palettes that already have the colors.
  candidates = grid.numbers(@palettes.size)
    .sorted_by(number => coloring.count(color => not @palettes[number].has(color)))

  for number in candidates {
    if @allowance <= 0 { break }
    @allowance -= 1
    moved = lined_up(@palettes[number], coloring, indexing) else continue
    if @locked.get(number) is some(locked) and not moved.keeps(locked) { continue }
    var trial = copy @palettes
    trial[number] = moved
    @allowance -= @families.sum(family => family.members.size) * trial.size
    tile_count = count_tiles(@families, trial)
    is_tie = tile_count == @tile_count and coloring.all(color => @palettes[number].has(color))
    if tile_count < @tile_count or (is_tie and @takes_tie()) {
      @palettes = trial
      @tile_count = tile_count
      return true
    }
  }

  false
}

// A saving may take two moves, of which the first only trades one merge for another. So when
// nothing else works, some of the moves that cost no tile and no room are made too.
fn Search.takes_tie(edit self) -> Bool { @is_stuck and @coin.below(2) == 0 }

// The palette with each of the colors at its given position, or none if there's no room for them.
fn lined_up(palette: Palette, coloring: Coloring, indexing: Indexing) -> Palette? {
  var entries = palette.entries
  for region, color in coloring {
    position = entries.find(some(color)) else try entries.find(none)
    entries[position] = color
    entries.swap(position, indexing[region])
  }

  Palette { entries }
}

fn count_tiles(all_families: [Family], palettes: [Palette]) -> Int {
  all_families.sum(family => family.indexings(palettes).size)
}
