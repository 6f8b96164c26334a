// Makes tiles for the cells at the scene's edge that no whole cell's tile can draw. Such a cell
// settles only part of a tile, so several may share one: a left half and a right half, say.
import ../rules/colors { Picture }
import ../rules/grid { Flip, Grid }
import ../rules/limits { Limits }
import ../rules/tileset { Palette, Tile, Tileset }
import ./demand

// A tile of which some pixels aren't settled yet.
type Draft = Grid<Size?>

// Adds to tiles that draw the whole blocks, so that every block that has a palette can be drawn.
// Each new tile can be drawn whole in some palette, as the others can.
pub fn complete(tileset: Tileset, blocks: [Picture], limits: Limits) -> Tileset {
  partial = blocks.filter(block => block.extent() != limits.tile_extent())
  var choices = List<List<Draft>>()
  for number, slots in demand.slots_that_draw(partial, tileset) {
    parts = Set.of(tileset.palettes.filter_map(palette => palette.encode(partial[number]))).keys()
    if slots.is_empty() and not parts.is_empty() {
      choices.push(parts.map(it => padded(it, limits)))
    }
  }

  // Parts that overlap are likely to come from one tile, so the others mustn't get in their way.
  for least_overlap in [1, 0] { choices = gather(choices, least_overlap, tileset.palettes) }
  Tileset { ..tileset, tiles: tileset.tiles + choices.map(drafts => finished(drafts[0])) }
}

fn padded(part: Tile, limits: Limits) -> Draft {
  grid.filled_by(limits.tile_width, limits.tile_height, (x, y) => {
    if part.has(x, y) { some(part.at(x, y)) } else { none }
  })
}

// Each list has drafts of which any one will do. It's joined to the earlier one that it overlaps
// most, if there's one that it agrees with.
fn gather(choices: [List<Draft>], least_overlap: Int, palettes: [Palette]) -> List<List<Draft>> {
  var gathered = List<List<Draft>>()
  for drafts in choices {
    flips = drafts.flat_map(draft => Flip.all.map(flip => draft.flipped(flip)))
    var best: (Int, Draft)? = none, least = least_overlap
    for number, earlier in gathered {
      for draft in earlier {
        for other in flips {
          overlap = overlap_of(draft, other) else continue
          if overlap < least { continue }
          both = joined(draft, other)
          if not palettes.any(palette => palette.decode(finished(both)) is not none) { continue }
          best = (number, both)
          least = overlap + 1
        }
      }
    }

    if best is some((number, both)) { gathered[number] = [both] } else { gathered.push(drafts) }
  }

  gathered
}

// How many pixels both drafts settle, or none if they disagree about one.
fn overlap_of(a: Draft, b: Draft) -> Int? {
  var count = 0
  for i, position in a.items {
    if position is none or b.items[i] is none { continue }
    if position != b.items[i] { return none }
    count += 1
  }

  count
}

fn joined(a: Draft, b: Draft) -> Draft {
  grid.filled_by(a.width, a.height, (x, y) => if a.at(x, y) is none {
    b.at(x, y)
  } else {
    a.at(x, y)
  })
}

// The pixels that no cell shows are given the position of the first one, which every cell's own
// draft settles.
fn finished(draft: Draft) -> Tile {
  first = draft.at(0, 0) else panic("a cell's top left pixel is visible")
  draft.map(position => position else first)
}
