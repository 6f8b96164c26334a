// Finds what the console can already draw that's most like a given block.
import ../rules/colors { Picture }
import ../rules/grid { Extent, Flip }
import ../rules/tileset { Palette, Placement, Positions, Tile }

// Stands for a color that a palette lacks. No tile has it.
const no_position = 16

// For each size of block, what's visible of every tile in each of its four flips.
pub type Gallery { entries: Map<Extent, List<Entry>> }

data Entry { slot: Size, flip: Flip, tile: Tile }

// `difference` counts the pixels that would have to change.
pub data Likeness { placement: Placement, difference: Int }

// It can only be asked about blocks of these sizes.
pub fn Gallery.new(tiles: [Tile], extents: [Extent]) -> Gallery {
  Gallery { entries: Map.of(extents, visible => (visible, entries_of(tiles, visible))) }
}

fn entries_of(tiles: [Tile], visible: Extent) -> List<Entry> {
  var entries = List<Entry>()
  for slot, tile in tiles {
    for flip in Flip.all {
      entries.push(Entry { slot, flip, tile: tile.flipped(flip).trimmed(visible) })
    }
  }

  entries
}

// The nearest drawing of `block` that doesn't use the slot `except`, if it differs by no more than
// `within` pixels.
pub fn Gallery.nearest(
  self,
  block: Picture,
  palettes: [Palette],
  within: Int,
  except: Size? = none,
) -> Likeness? {
  var best: Likeness? = none, most = within
  for (number, positions) in closest_palettes(block, palettes) {
    if positions.count(position => position == no_position) > most { break }
    has_choices = palettes[number].repeats_a_color()
    choices = if has_choices {
      block.items.map(color => palettes[number].positions(color))
    } else {
      []
    }

    for entry in @entries[block.extent()] {
      difference = if has_choices {
        misses_within(choices, entry.tile.items, most) else continue
      } else {
        difference_within(positions, entry.tile.items, most) else continue
      }

      if entry.slot == except or palettes[number].decode(entry.tile) is none { continue }
      placement = Placement { slot: entry.slot, palette: number, flip: entry.flip }
      best = Likeness { placement, difference }
      most = difference - 1
    }
  }

  best
}

// The block's positions in each palette, starting with the palettes that have most of its pixels.
fn closest_palettes(block: Picture, palettes: [Palette]) -> List<(Size, List<Size>)> {
  var found = List<(Size, List<Size>)>()
  for number, palette in palettes {
    found.push(
      (number, block.items.map(color => Size(palette.entries.find(some(color)) else no_position)))
    )
  }

  found.sort_by(it => it.1.count(position => position == no_position))
  found
}

// Gives up as soon as there are more than `most` differences, which is what keeps a search quick.
fn difference_within(a: [Size], b: [Size], most: Int) -> Int? {
  var difference = 0
  for i, position in a {
    if position != b[i] { difference += 1 }
    if difference > most { return none }
  }

  difference
}

// The same, where each pixel has a choice of positions. It takes half as long again.
fn misses_within(choices: [Positions], tile: [Size], most: Int) -> Int? {
  var misses = 0
  for i, allowed in choices {
    if (allowed >> tile[i]) & 1 == 0 { misses += 1 }
    if misses > most { return none }
  }

  misses
}
