// Makes tiles for the cells at the scene's edge that no whole cell's tile can draw. Such a cell
// settles only part of a tile, so several may share one: a left half and a right half, say. So may
// cells in a palette that repeats a color, since their pixels have a choice of positions.
import ../rules/colors { Picture }
import ../rules/grid { Flip, Grid }
import ../rules/limits { Limits }
import ../rules/tileset { Palette, Positions, Tile, Tileset }
import ./demand

// How many pairs of drafts are compared in one round. A scene's edge alone never comes to this.
const gathering_allowance = 20_000_000

// A tile that isn't settled yet. Each pixel has the positions that would do, or none if it's
// hidden.
type Draft = Grid<Positions?>

// Adds tiles, so that each of the blocks that has a palette can be drawn. Each new tile can be
// drawn whole in some palette.
pub fn complete(tileset: Tileset, blocks: [Picture], limits: Limits) -> Tileset {
  var choices = List<List<Draft>>()
  for number, slots in demand.slots_that_draw(blocks, tileset) {
    if not slots.is_empty() { continue }
    homes = tileset.palettes.filter(palette => palette.has_all(blocks[number].items))
    drafts = Set.of(homes.map(palette => draft_of(blocks[number], palette, limits))).keys()
    if not drafts.is_empty() { choices.push(drafts) }
  }

  // Parts that overlap are likely to come from one tile, so the others mustn't get in their way.
  for least_overlap in [1, 0] { choices = gather(choices, least_overlap, tileset.palettes) }
  Tileset { ..tileset, tiles: tileset.tiles + choices.map(drafts => finished(drafts[0])) }
}

fn draft_of(block: Picture, palette: Palette, limits: Limits) -> Draft {
  grid.filled_by(limits.tile_width, limits.tile_height, (x, y) => {
    if block.has(x, y) { some(palette.positions(block.at(x, y))) } else { none }
  })
}

// Each list has drafts of which any one will do. It's joined to the earlier one that it overlaps
// most, if there's one that it agrees with.
fn gather(choices: [List<Draft>], least_overlap: Int, palettes: [Palette]) -> List<List<Draft>> {
  var gathered = List<List<Draft>>(), allowance = gathering_allowance
  for drafts in choices {
    flips = drafts.flat_map(draft => Flip.all.map(flip => draft.flipped(flip)))
    var best: (Int, Draft)? = none, least = least_overlap
    for number, earlier in gathered {
      if allowance <= 0 { break }
      allowance -= earlier.size * flips.size
      for draft in earlier {
        for other in flips {
          overlap = overlap_of(draft, other) else continue
          if overlap < least { continue }
          both = joined(draft, other)
          if not palettes.any(palette => palette.decode(finished(both)) is not none) { continue }
          best = (number, both)
          least = overlap + 1
        }
      }
    }

    if best is some((number, both)) { gathered[number] = [both] } else { gathered.push(drafts) }
  }

  gathered
}

// How many pixels both drafts settle, or none if they disagree about one.
fn overlap_of(a: Draft, b: Draft) -> Int? {
  var count = 0
  for i, pixel in a.items {
    own = pixel else continue
    theirs = b.items[i] else continue
    if own & theirs == 0 { return none }
    count += 1
  }

  count
}

fn joined(a: Draft, b: Draft) -> Draft {
  grid.filled_by(a.width, a.height, (x, y) => {
    own = a.at(x, y) else return b.at(x, y)
    some(own & (b.at(x, y) else own))
  })
}

// The pixels that no cell shows are given the position of the first one, which every cell's own
// draft settles.
fn finished(draft: Draft) -> Tile {
  first = draft.at(0, 0) else panic("a cell's top left pixel is visible")
  draft.map(choices => Size((choices else first).trailing_zeros()))
}
