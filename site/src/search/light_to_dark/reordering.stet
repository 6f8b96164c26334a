// Orders as many of a fit's palettes from light to dark as its locks and slots allow. A tile can
// follow only one palette's colors, so the cells that have it in another may need a copy.
import ../../rules/colors { Picture }
import ../../rules/fit { Fit }
import ../../rules/grid { Flip, Grid }
import ../../rules/lightness
import ../../rules/tileset { Placement, Tile, Tileset }
import ../demand
import ../edges
import ../palette_sets { PaletteSet, only }

// A palette that a tile is shown in, and the pixels of the tile that it shows.
data Use { palette: Size, pixels: List<Int> }

type Search {
  fit: Fit,

  // For each palette, where its entries go if it's ordered.
  destinations: List<List<Size>>,

  // For each slot, its uses, with the fullest first.
  uses: List<List<Use>>,

  // How each of the fitted blocks is drawn.
  placements: Map<Picture, Placement>,
}

pub fn reorder(fit: Fit) -> Fit {
  claim result.is_reordering_of(fit)

  movable = lightness.out_of_order(fit.tileset.palettes).filter(it => not fit.is_held_by_locks(it))
  if movable.is_empty() { return fit }
  fit.reordered(Search(fit).best(movable.map(only)))
}

fn Search.new(fit: Fit) -> Search {
  (limits, blocks) = (fit.limits, fit.limits.blocks(fit.scene).items)
  pixels = Grid {
    width: limits.tile_width,
    height: limits.tile_height,
    items: grid.numbers(limits.tile_area()),
  }

  var placements = Map<Picture, Placement>()
  for i, cell in fit.cells.items { placements[blocks[i]] = cell else continue }

  var uses = List.filled(fit.tileset.tiles.size, List<Use>())
  for block, placement in placements {
    shown = pixels.flipped(placement.flip).trimmed(block.extent()).items.sorted()
    uses[placement.slot].push_unique(Use { palette: placement.palette, pixels: shown })
  }

  Search {
    fit,
    destinations: fit.tileset.palettes.map(lightness.destinations),
    uses: uses.map(all => all.sorted_by(use => (-use.pixels.size, use.palette))),
    placements,
  }
}

// Tries all the palettes together. Failing that it tries a guess at the most that would fit, and
// then adds any others that it can, one at a time.
fn Search.best(self, singles: [PaletteSet]) -> Tileset {
  all = PaletteSet(singles.sum())
  if @tileset_for(all) is some(found) { return found }
  var chosen = PaletteSet(0), best = copy @fit.tileset
  for wish in [@guess(all)] + singles {
    if wish & ~chosen == 0 { continue }
    best = @tileset_for(chosen | wish) else continue
    chosen |= wish
  }

  best
}

// The palettes that call for a tile if they're ordered, and those that do if they're left.
data Callers { if_ordered: PaletteSet = 0, if_left: PaletteSet = 0 }

// Palettes that share many tiles may be cheap to order together and dear apart, so this counts the
// different tiles for every choice. It's only a guess, since it takes each cell to be whole.
fn Search.guess(self, movable: PaletteSet) -> PaletteSet {
  var callers = Map<Tile, Callers>()
  for slot, tile in @fit.tileset.tiles {
    for Use { palette, .. } in @uses[slot] {
      callers.get_or_insert(least_flip(tile), Callers {}).if_left |= only(palette)
      look = least_flip(@follow(tile, palette, movable))
      callers.get_or_insert(look, Callers {}).if_ordered |= only(palette)
    }
  }

  locked = @fit.locks.tileset.tiles
  for tile in locked { callers.swap_remove(least_flip(tile)) }
  var tile_counts = Map<Callers, Int>()
  for _, found in callers { tile_counts.increment(found) }

  var best = PaletteSet(0)
  for choice in 1..=movable {
    if choice & ~movable != 0 or choice.count_ones() <= best.count_ones() { continue }
    var needed = locked.size
    for Callers { if_ordered, if_left }, count in tile_counts {
      if (if_ordered & choice) | (if_left & ~choice) != 0 { needed += count }
    }

    if needed <= @fit.limits.slots { best = choice }
  }

  best
}

// It's the same for all the flips of a tile.
fn least_flip(tile: Tile) -> Tile {
  Flip.all.map(flip => tile.flipped(flip)).min_by(it => it.items) else panic("there are flips")
}

// The palettes and tiles if just these palettes are ordered, or none if that takes too many slots.
fn Search.tileset_for(self, chosen: PaletteSet) -> Tileset? {
  palettes = List.filled_by(@destinations.size, number => {
    palette = @fit.tileset.palettes[number]
    if chosen & only(number) == 0 { palette } else { lightness.ordered(palette) }
  })

  var moved = Tileset { palettes, tiles: @followed_tiles(chosen) }
  var displaced = Map<Picture, Int>()
  for block, placement in @placements {
    if moved.draw(placement, block.extent()) != block { displaced[block] = 1 }
  }

  if displaced.is_empty() { return moved }

  // The tiles that have slots stay, as locked ones would, and may well draw some of these blocks.
  completed = edges.complete(moved, displaced.keys(), @fit.limits)
  copies = demand.wanted(completed, displaced, locked_count: moved.tiles.size)
  moved.tiles.append(copies.map(it => it.tile))
  if moved.tiles.size <= @fit.limits.slots { moved } else { none }
}

// Each tile that isn't locked follows one of its palettes. Two that came out the same would waste a
// slot, so as many as can are given a look of their own.
fn Search.followed_tiles(self, chosen: PaletteSet) -> List<Tile> {
  looks = List.filled_by(@uses.size, slot => @looks(slot, chosen))
  var matching = Matching { tiles: looks.map(all => all[0]) }
  for slot in 0..looks.size {
    matching.tried.clear()
    _ = matching.settle(slot, looks)
  }

  matching.tiles
}

// `holders` has the slot that each look is given to, whichever way it's flipped.
type Matching { tiles: List<Tile>, holders: Map<Tile, Int> = Map(), tried: Set<Tile> = Set() }

// Gives the slot one of its looks that's free, or whose holder can take another.
fn Matching.settle(edit self, slot: Int, looks: [List<Tile>]) -> Bool {
  for look in looks[slot] {
    key = least_flip(look)
    if @tried.has(key) { continue }
    @tried.add(key)
    holder = copy @holders.get(key)
    if holder is some(other) and not @settle(other, looks) { continue }
    @holders[key] = slot
    @tiles[slot] = look
    return true
  }

  false
}

// What a tile becomes in each palette that shows it whole. If only cells at the edge have it, each
// pixel follows the fullest one that shows it.
fn Search.looks(self, slot: Int, chosen: PaletteSet) -> List<Tile> {
  (tile, uses) = (@fit.tileset.tiles[slot], @uses[slot])
  if slot < @fit.locks.tileset.tiles.size { return [tile] }
  whole = uses.filter(use => use.pixels.size == tile.items.size)
  if not whole.is_empty() {
    return Set.of(whole.map(use => @follow(tile, use.palette, chosen))).keys()
  }

  fullest = uses.first() else return [tile]
  var blend = @follow(tile, fullest.palette, chosen)
  for use in reverse uses {
    look = @follow(tile, use.palette, chosen)
    for pixel in use.pixels { blend.items[pixel] = look.items[pixel] }
  }

  [blend]
}

// A hidden pixel may point past the palette's end, and then it has no color to follow.
fn Search.follow(self, tile: Tile, palette: Size, chosen: PaletteSet) -> Tile {
  if chosen & only(palette) == 0 { return tile }
  tile.map(position => @destinations[palette].get(position) else position)
}
