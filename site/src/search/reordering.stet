// Orders as many of a fit's palettes from light to dark as its locks and slots allow. A tile can
// follow only one palette's colors, so the cells that have it in another may need a copy.
import ../rules/colors { Picture }
import ../rules/fit { Fit }
import ../rules/grid { Flip, Grid }
import ../rules/lightness
import ../rules/tileset { Placement, Tile, Tileset }
import ./demand
import ./edges

// A set of palettes, with a bit for each.
type Choice = u16

// A palette that a tile is shown in, and the pixels of the tile that it shows.
data Use { palette: Size, pixels: List<Int> }

type Search {
  fit: Fit,

  // For each palette, where its entries go if it's ordered.
  destinations: List<List<Size>>,

  // For each slot, its uses, with the fullest first.
  uses: List<List<Use>>,

  // How each of the fitted blocks is drawn.
  placements: Map<Picture, Placement>,
}

pub fn light_to_dark(fit: Fit) -> Fit {
  claim result.is_reordering_of(fit)

  palettes = fit.tileset.palettes
  movable = grid.numbers(palettes.size).filter(number => {
    not lightness.is_ordered(palettes[number]) and not fit.is_held_by_locks(number)
  })

  if movable.is_empty() { return fit }
  fit.reordered(Search(fit).best(movable.map(only)))
}

fn only(palette: Int) -> Choice { Choice(1) << palette }

fn Search.new(fit: Fit) -> Search {
  (limits, blocks) = (fit.limits, fit.limits.blocks(fit.scene).items)
  pixels = Grid {
    width: limits.tile_width,
    height: limits.tile_height,
    items: grid.numbers(limits.tile_area()),
  }

  var placements = Map<Picture, Placement>()
  for i, cell in fit.cells.items { placements[blocks[i]] = cell else continue }

  var uses = List.filled(fit.tileset.tiles.size, List<Use>())
  for block, placement in placements {
    shown = pixels.flipped(placement.flip).trimmed(block.extent()).items.sorted()
    uses[placement.slot].push_unique(Use { palette: placement.palette, pixels: shown })
  }

  Search {
    fit,
    destinations: fit.tileset.palettes.map(lightness.destinations),
    uses: uses.map(all => all.sorted_by(use => (-use.pixels.size, use.palette))),
    placements,
  }
}

// Tries all the palettes together, and then adds those that it can, one at a time.
fn Search.best(self, singles: [Choice]) -> Tileset {
  if @tileset_for(Choice(singles.sum())) is some(found) { return found }
  var chosen = Choice(0), best = copy @fit.tileset
  for wish in singles {
    best = @tileset_for(chosen | wish) else continue
    chosen |= wish
  }

  best
}

// The palettes and tiles if just these palettes are ordered, or none if that takes too many slots.
fn Search.tileset_for(self, chosen: Choice) -> Tileset? {
  var moved = Tileset { palettes: @fit.tileset.palettes, tiles: @followed_tiles(chosen) }
  for number, edit palette in moved.palettes {
    if chosen & only(number) != 0 { palette = lightness.ordered(palette) }
  }

  var displaced = Map<Picture, Int>()
  for block, placement in @placements {
    if moved.draw(placement, block.extent()) != block { displaced[block] = 1 }
  }

  if displaced.is_empty() { return moved }

  // The tiles that have slots stay, as locked ones would, and may well draw some of these blocks.
  completed = edges.complete(moved, displaced.keys(), @fit.limits)
  copies = demand.wanted(completed, displaced, locked_count: moved.tiles.size)
  moved.tiles.append(copies.map(it => it.tile))
  if moved.tiles.size <= @fit.limits.slots { moved } else { none }
}

// Each tile that isn't locked follows one of its palettes. Those that have the least choice go
// first, and the rest keep from being the same as another if they can.
fn Search.followed_tiles(self, chosen: Choice) -> List<Tile> {
  locked = @fit.locks.tileset.tiles
  var tiles = copy @fit.tileset.tiles, taken = Set.of(locked)
  slots = grid.numbers(tiles.size)[locked.size..]
  choices = slots.map(slot => (slot, @looks(slot, chosen)))
  for (slot, looks) in choices.sorted_by(it => it.1.size) {
    fresh = looks.find_where(look => Flip.all.all(flip => not taken.has(look.flipped(flip))))
    tiles[slot] = looks[fresh else 0]
    taken.add(tiles[slot])
  }

  tiles
}

// What a tile becomes in each palette that shows it whole. If only cells at the edge have it, each
// pixel follows the fullest one that shows it.
fn Search.looks(self, slot: Int, chosen: Choice) -> List<Tile> {
  (tile, uses) = (@fit.tileset.tiles[slot], @uses[slot])
  whole = uses.filter(use => use.pixels.size == tile.items.size)
  if not whole.is_empty() {
    return Set.of(whole.map(use => @follow(tile, use.palette, chosen))).keys()
  }

  fullest = uses.first() else return [tile]
  var blend = @follow(tile, fullest.palette, chosen)
  for use in reverse uses {
    look = @follow(tile, use.palette, chosen)
    for pixel in use.pixels { blend.items[pixel] = look.items[pixel] }
  }

  [blend]
}

// A hidden pixel may point past the palette's end, and then it has no color to follow.
fn Search.follow(self, tile: Tile, palette: Size, chosen: Choice) -> Tile {
  if chosen & only(palette) == 0 { return tile }
  tile.map(position => @destinations[palette].get(position) else position)
}
