// Decides how each cell of a scene is drawn. The search for good palettes and tiles is elsewhere,
// and isn't trusted: whatever it proposes, a Fit keeps the limits and locks, and misdraws nothing.
import ./colors { Picture }
import ./format
import ./grid { Extent, Flip, Grid, Point, numbers }
import ./lightness
import ./limits { Limits }
import ./locks { Locks, unlocked }
import ./sheet { Sheet }
import ./tileset { Palette, Placement, Tile, Tileset }

pub type Fit {
  pub readonly scene: Picture,
  pub readonly limits: Limits,
  pub readonly locks: Locks,
  pub readonly tileset: Tileset,

  // A cell that has no placement is unfitted.
  pub readonly cells: Grid<Placement?>,
}
  // There are never too many palettes, colors in a palette, or tiles.
  claim @tileset.obeys(@limits)

  // Each locked color and tile is unchanged, and at its own number.
  claim @locks.tileset.obeys(@limits) and format.keeps_locked(@tileset, @locks.tileset)

  // Every cell of the scene is either unfitted, or drawn exactly as it was painted.
  claim @cells.width == @limits.columns(@scene.width)
    and @cells.height == @limits.rows(@scene.height)
  claim every i, cell in @cells.items {
    block = @limits.blocks(@scene).items[i]
    if cell is some(placement) { @tileset.draw(placement, block.extent()) == block }
  }

  // A cell is unfitted only if no slot, palette and flip would draw the part that's in the scene.
  claim every i, cell in @cells.items {
    if cell is none { not @tileset.can_draw(@limits.blocks(@scene).items[i]) }
  }

  // A cell that the locked tiles and palettes can draw is fitted, and in a locked slot.
  claim every i, cell in @cells.items {
    if @locks.tileset.can_draw(@limits.blocks(@scene).items[i]) {
      cell is some(placement) and placement.slot < @locks.tileset.tiles.size
    }
  }

pub fn Fit.new(scene: Picture, limits: Limits, proposed: Tileset, locks: Locks = unlocked) -> Fit {
  require locks.tileset.obeys(limits)
  claim result.scene == scene and result.limits == limits and result.locks == locks

  // Of a sound proposal, all that's left out is the tiles that come after the last slot.
  claim if is_sound(proposed, limits) and format.keeps_locked(proposed, locks.tileset) {
    result.tileset.palettes == proposed.palettes
      and result.tileset.tiles == proposed.tiles[..min(proposed.tiles.size, limits.slots)]
  }

  allowed = within_limits(proposed, limits)
  tileset = if allowed.keeps(locks.tileset) { allowed } else { copy locks.tileset }
  blocks = limits.blocks(scene)
  extents = grid.extents_of(blocks.items)
  locked_views = views_by_extent(locks.tileset.tiles, extents)
  views = views_by_extent(tileset.tiles, extents)
  cells = blocks.map(block => {
    locked = place_locked(block, tileset, locks.tileset, locked_views[block.extent()])
    if locked is none { place(block, tileset, views[block.extent()]) } else { locked }
  })

  Fit { scene, limits, locks: copy locks, tileset, cells }
}

pub spec fn is_sound(proposed: Tileset, limits: Limits) -> Bool {
  proposed.palettes.size <= limits.palettes
    and proposed.palettes.all(palette => palette.entries.size <= limits.colors)
    and proposed.tiles.all(
      tile => tile.width == limits.tile_width and tile.height == limits.tile_height
    )
}

// Leaves out whatever the console has no room for, and the cells that needed it will be unfitted.
fn within_limits(proposed: Tileset, limits: Limits) -> Tileset {
  palettes = proposed.palettes.filter(palette => palette.entries.size <= limits.colors)
  tiles = proposed.tiles.filter(tile => {
    tile.width == limits.tile_width and tile.height == limits.tile_height
  })

  Tileset {
    palettes: palettes.first_items(limits.palettes),
    tiles: tiles.first_items(limits.slots),
  }
}

pub fn left_undrawn(blocks: [Picture], tileset: Tileset) -> List<Picture> {
  claim every block in result { blocks.has(block) and not tileset.can_draw(block) }

  views = views_by_extent(tileset.tiles, grid.extents_of(blocks))
  blocks.filter(block => place(block, tileset, views[block.extent()]) is none)
}

type Views = Map<Tile, (Size, Flip)>

fn views_by_extent(tiles: [Tile], extents: [Extent]) -> Map<Extent, Views> {
  claim every visible, views in result { are_views_of(views, tiles, visible, tiles.size) }

  var found = Map<Extent, Views>()
  for visible in extents { found[visible] = views_of(tiles, visible) }
  found
}

// Every way that the visible part of a tile can look once it's flipped, with the slot and flip that
// give it.
fn views_of(tiles: [Tile], visible: Extent) -> Views {
  claim are_views_of(result, tiles, visible, tiles.size)

  var views = Views()
  for slot, tile in tiles {
    for tried, flip in Flip.all {
      invariant are_views_of(views, tiles, visible, slot)
      invariant every earlier in 0..tried {
        views.has(tile.flipped(Flip.all[earlier]).trimmed(visible))
      }

      seen = tile.flipped(flip).trimmed(visible)
      if not views.has(seen) { views[seen] = (slot, flip) }
    }
  }

  views
}

// Each view is right, and none is missing for the first `count` tiles.
spec fn are_views_of(views: Views, tiles: [Tile], visible: Extent, count: Int) -> Bool {
  are_right = every seen, source in views {
    source.0 < tiles.size and tiles[source.0].flipped(source.1).trimmed(visible) == seen
  }

  are_right and every slot, tile in tiles {
    slot >= count or every flip: Flip { views.has(tile.flipped(flip).trimmed(visible)) }
  }
}

fn place(block: Picture, tileset: Tileset, views: Views) -> Placement? {
  proved require are_views_of(views, tileset.tiles, block.extent(), tileset.tiles.size)
  claim if result is some(placement) { tileset.draw(placement, block.extent()) == block }
  claim if result is none { not tileset.can_draw(block) }

  for number, palette in tileset.palettes {
    (slot, flip) = view_that_shows(block, palette, views) else continue
    return Placement { slot, palette: number, flip }
  }

  none
}

fn place_locked(block: Picture, tileset: Tileset, locked: Tileset, views: Views) -> Placement? {
  proved require format.keeps_locked(tileset, locked)
  proved require are_views_of(views, locked.tiles, block.extent(), locked.tiles.size)
  claim if result is some(placement) {
    placement.slot < locked.tiles.size and tileset.draw(placement, block.extent()) == block
  }

  claim if result is none { not locked.can_draw(block) }

  placement = try place(block, locked, views)
  proof tileset.draws_old_maps(locked, placement, block.extent())
  placement
}

fn view_that_shows(block: Picture, palette: Palette, views: Views) -> (Size, Flip)? {
  claim if result is some(found) {
    any seen, source in views { source == found and palette.decode(seen) == block }
  }

  claim if result is none {
    every seen, _ in views { palette.decode(seen) != block }
  }

  tile = try palette.encode(block)
  if not palette.repeats_a_color() { return try views.get(tile) }
  for seen, source in views {
    if palette.shows(seen, block) { return source }
  }

  none
}

// The same scene with the proposed palettes and tiles, if each palette is as it was or in order
// from light to dark, and no cell loses its place. Otherwise it's this fit.
pub fn Fit.reordered(self, proposed: Tileset) -> Fit {
  claim result.is_reordering_of(self)

  next = Fit(@scene, @limits, proposed, @locks)
  blocks = @limits.blocks(@scene).items
  views = views_by_extent(next.tileset.tiles, grid.extents_of(blocks))
  locked_count = @locks.tileset.tiles.size
  items = List.filled_by(blocks.size, i => {
    (block, fresh) = (blocks[i], next.cells.items[i])
    was = @cells.items[i] else return fresh
    if next.tileset.draw(was, block.extent()) == block { return some(was) }

    // A cell that needs another tile keeps its palette if it can, but a locked tile comes first.
    if fresh is some(placement) and placement.slot < locked_count { return fresh }
    palette = next.tileset.palettes.get(was.palette) else return fresh
    (slot, flip) = view_that_shows(block, palette, views[block.extent()]) else return fresh
    some(Placement { slot, palette: was.palette, flip })
  })

  if not lightness.only_orders(@tileset.palettes, next.tileset.palettes)
      or next.tileset.tiles.size < @tileset.tiles.size
      or numbers(items.size).any(i => items[i] is none and @cells.items[i] is not none) {
    return self
  }

  Fit { ..next, cells: Grid { ..next.cells, items } }
}

pub spec fn Fit.is_reordering_of(self, plain: Fit) -> Bool {
  keeps_numbers = @tileset.tiles.size >= plain.tileset.tiles.size
    and @tileset.palettes.size == plain.tileset.palettes.size
    and every number, palette in @tileset.palettes {
      before = plain.tileset.palettes[number]
      palette == before
        or (format.runs_light_to_dark(palette) and is_permutation(palette.entries, before.entries))
    }

  keeps_numbers and @marks_no_more_than(plain)
}

// Whether this is a fit of the same scene, limits and locks, in which no more cells are unfitted.
pub fn Fit.marks_no_more_than(self, plain: Fit) -> Bool {
  (@scene, @limits, @locks) == (plain.scene, plain.limits, plain.locks)
    and @cells.items.size == plain.cells.items.size
    and numbers(@cells.items.size)
      .all(i => @cells.items[i] is not none or plain.cells.items[i] is none)
}

pub fn Fit.unfitted_cells(self) -> List<Point> {
  spec unfitted = range_list(0, @cells.items.size).filter(i => @cells.items[i] is none)
  claim result == unfitted.map(i => @cells.point_of(i))

  // No cell that the console can't draw goes unnoticed.
  claim every y in 0..@cells.height {
    every x in 0..@cells.width { @cells.at(x, y) is not none or result.has(Point { x, y }) }
  }

  found =
    numbers(@cells.items.size).filter(i => @cells.items[i] is none).map(i => @cells.point_of(i))
  prove every i, cell in @cells.items { cell is not none or found.has(@cells.point_of(i)) }

  found
}

// Whether ordering this palette from light to dark would move a locked color.
pub fn Fit.is_held_by_locks(self, number: Size) -> Bool {
  locked = @locks.tileset.palettes.get(number) else return false
  not lightness.ordered(@tileset.palettes[number]).keeps(locked)
}

// It's none for a cell that's unfitted, or outside the scene.
pub fn Fit.placement_at(self, cell: Point) -> Placement? {
  if @cells.has(cell.x, cell.y) { @cells.at(cell.x, cell.y) } else { none }
}

// The sizes that the scene's blocks come in.
pub fn Fit.extents(self) -> List<Extent> { grid.extents_of(@limits.blocks(@scene).items) }

pub fn Fit.cells_in_palette(self, palette: Size) -> List<Point> {
  numbers(@cells.items.size)
    .filter(i => @cells.items[i]?.palette == palette)
    .map(i => @cells.point_of(i))
}

// The palettes, tiles and map, if every cell is fitted.
pub fn Fit.sheet(self) -> Sheet? {
  claim (result is none) == @cells.items.any(cell => cell is none)
  claim if result is some(sheet) {
    sheet.limits == @limits and sheet.tileset == @tileset and sheet.rebuild() == @scene
  }

  proof @limits.blocks_join_up(@scene)
  var placements = List<Placement>()
  for cell in @cells.items { placements.push(try cell) }
  map = Grid { width: @cells.width, height: @cells.height, items: placements }

  sheet = Sheet {
    limits: @limits,
    width: @scene.width,
    height: @scene.height,
    tileset: @tileset,
    map,
  }

  prove sheet.blocks() == @limits.blocks(@scene)
  sheet
}

pub type Lockable = palettes | palettes_and_tiles

// What there is to lock, if every cell is fitted.
pub fn Fit.locks_for(self, lockable: Lockable) -> Locks? {
  claim (result is none) == @cells.items.any(cell => cell is none)
  claim if result is some(found) { found.tileset.obeys(@limits) }

  if @cells.items.any(cell => cell is none) { return none }
  last_used = @tileset.palettes.find_last_where(palette => not palette.colors().is_empty())
  palettes = @tileset.palettes.first_items((last_used else -1) + 1)
  match lockable {
    :palettes_and_tiles => locks.of(Tileset { ..@tileset, palettes }, @limits)
    :palettes => {
      slots = Set.of(@cells.items.filter_map(cell => cell?.slot)).keys().sorted()
      former_tiles = slots.map(slot => @tileset.tiles[slot])
      Locks { ..locks.of(Tileset { palettes, tiles: [] }, @limits), former_tiles }
    }
  }
}
