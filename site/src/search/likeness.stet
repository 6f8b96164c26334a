// Finds what the console can already draw that's most like a given block.
import ../rules/colors { Picture }
import ../rules/grid { Extent, Flip }
import ../rules/tileset { Palette, Placement, Positions, Tile }

// For each size of block, what's visible of every tile in each of its four flips.
pub type Gallery { entries: Map<Extent, List<Entry>> }

data Entry { slot: Size, flip: Flip, tile: Tile }

// `difference` counts the pixels that would have to change.
pub data Likeness { placement: Placement, difference: Int }

// It can only be asked about blocks of these sizes.
pub fn Gallery.new(tiles: [Tile], extents: [Extent]) -> Gallery {
  Gallery { entries: Map.of(extents, visible => (visible, entries_of(tiles, visible))) }
}

fn entries_of(tiles: [Tile], visible: Extent) -> List<Entry> {
  var entries = List<Entry>()
  for slot, tile in tiles {
    for flip in Flip.all {
      entries.push(Entry { slot, flip, tile: tile.flipped(flip).trimmed(visible) })
    }
  }

  entries
}

// The nearest drawing of `block` that doesn't use the slot `except`, if it differs by no more than
// `within` pixels.
pub fn Gallery.nearest(
  self,
  block: Picture,
  palettes: [Palette],
  within: Int,
  except: Size? = none,
) -> Likeness? {
  var best: Likeness? = none, most = within
  for (number, positions) in closest_palettes(block, palettes) {
    if positions.count(choices => choices == 0) > most { break }
    for entry in @entries[block.extent()] {
      difference = difference_within(positions, entry.tile.items, most) else continue
      if entry.slot == except or palettes[number].decode(entry.tile) is none { continue }
      placement = Placement { slot: entry.slot, palette: number, flip: entry.flip }
      best = Likeness { placement, difference }
      most = difference - 1
    }
  }

  best
}

// The block's positions in each palette, starting with the palettes that have most of its pixels.
fn closest_palettes(block: Picture, palettes: [Palette]) -> List<(Size, List<Positions>)> {
  var found = List<(Size, List<Positions>)>()
  for number, palette in palettes {
    found.push((number, block.items.map(color => palette.positions(color))))
  }

  found.sort_by(it => it.1.count(choices => choices == 0))
  found
}

// Gives up as soon as there are more than `most` differences, which is what keeps a search quick.
fn difference_within(wanted: [Positions], tile: [Size], most: Int) -> Int? {
  var difference = 0
  for i, choices in wanted {
    if (choices >> tile[i]) & 1 == 0 { difference += 1 }
    if difference > most { return none }
  }

  difference
}
