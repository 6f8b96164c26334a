// Explains why a cell is unfitted, and which of its pixels are to blame.
import ../rules/colors { Color, Picture }
import ../rules/fit { Fit }
import ../rules/grid { Extent, Point }
import ../rules/tileset { Palette, is_housed }
import ./likeness { Gallery }

pub type Problem = too_many_colors(count: Int) | no_palette | no_slot

pub data Flaw {
  cell: Point,
  problem: Problem,

  // The nearest block that doesn't have the problem.
  remedy: Picture,

  // The pixels of the scene that the remedy would change.
  culprits: List<Point>,
}

pub fn Problem.is_about_color(self) -> Bool { self is not :no_slot }

// Whether a flaw is a true account of a cell of this fit.
pub spec fn Flaw.is_true_of(self, fit: Fit) -> Bool {
  opaque

  if not fit.cells.has(@cell.x, @cell.y) { return false }
  block = fit.limits.block(fit.scene, @cell.x, @cell.y)
  @problem.is_true_of(block, fit)
    and @remedy.width == block.width
    and @remedy.height == block.height
    and (@problem is not :no_slot or is_drawn_if_any_is(@remedy, fit))
    and not @culprits.is_empty()
    and are_culprits(@culprits, block, @remedy, @cell, fit)
}

// If every slot is locked, it may be that no palette has the entries that any of the tiles uses.
spec fn is_drawn_if_any_is(remedy: Picture, fit: Fit) -> Bool {
  fit.tileset.can_draw(remedy) or fit.tileset.can_draw_nothing(remedy.extent())
}

spec fn Problem.is_true_of(self, block: Picture, fit: Fit) -> Bool {
  has_palette = any palette in fit.tileset.palettes { palette.has_all(block.items) }
  color_count = Set.of(block.items).size
  match self {
    :too_many_colors(count) => not has_palette and count == color_count > fit.limits.colors
    :no_palette => not has_palette and color_count <= fit.limits.colors
    :no_slot => has_palette
  }
}

// The culprits are just the pixels that the remedy changes, and are inside the scene and the cell.
spec fn are_culprits(
  culprits: [Point],
  block: Picture,
  remedy: Picture,
  cell: Point,
  fit: Fit,
) -> Bool {
  changed = range_list(0, block.items.size).filter(i => block.items.get(i) != remedy.items.get(i))
  none_is_missed = every i in changed { culprits.has(source_of(block.point_of(i), cell, fit)) }
  none_is_missed and every pixel in culprits {
    fit.scene.has(pixel.x, pixel.y)
      and fit.limits.cell_of(pixel) == cell
      and any i in changed { pixel == source_of(block.point_of(i), cell, fit) }
  }
}

// `shown` is the plain fit, or the one that has its palettes in order. That may happen to draw a
// cell that was unfitted, but the rest are blamed just as they were.
pub fn flaws_of(plain: Fit, shown: Fit) -> List<Flaw> {
  claim result.map(flaw => flaw.cell) == shown.unfitted_cells()
  claim if shown.marks_no_more_than(plain) {
    every flaw in result { flaw.is_true_of(plain) }
  }

  cells = shown.unfitted_cells()
  if cells.is_empty() { return [] }
  extents = plain.extents()
  gallery = Gallery(plain.tileset.tiles, extents)
  undrawable = extents.filter(visible => plain.tileset.draws_nothing(visible))
  cells.map(cell => diagnose(plain, gallery, undrawable, cell))
}

fn diagnose(fit: Fit, gallery: Gallery, undrawable: [Extent], cell: Point) -> Flaw {
  proved require every visible in undrawable { fit.tileset.can_draw_nothing(visible) }
  claim result.cell == cell
  claim if fit.cells.has(cell.x, cell.y) and fit.cells.at(cell.x, cell.y) is none {
    result.is_true_of(fit)
  }

  block = fit.limits.block(fit.scene, cell.x, cell.y)
  problem = problem_of(block, fit)
  remedy = if problem is :no_slot and undrawable.has(block.extent()) {
    stand_in(block, fit)
  } else {
    remedy_for(block, problem, fit, gallery)
  }

  Flaw { cell, problem, remedy, culprits: culprits_of(block, remedy, cell, fit) }
}

fn problem_of(block: Picture, fit: Fit) -> Problem {
  claim result.is_true_of(block, fit)

  if is_housed(block, fit.tileset.palettes) { return :no_slot }
  color_count = Set.of(block.items).size
  if color_count > fit.limits.colors { :too_many_colors(color_count) } else { :no_palette }
}

fn remedy_for(block: Picture, problem: Problem, fit: Fit, gallery: Gallery) -> Picture {
  proved require problem.is_true_of(block, fit)
  proved require block.width <= fit.limits.tile_width and block.height <= fit.limits.tile_height
  claim result.width == block.width and result.height == block.height
  claim result != block or fit.tileset.can_draw(block)
  claim if problem is :no_slot { fit.tileset.can_draw(result) }

  if problem is :no_slot {
    return nearest_drawing(block, block.items.size, fit, gallery)
      else panic("a tile that has a slot can be drawn in some palette")
  }

  // For a few stray pixels, a tile that already has a slot is the better remedy if it changes no
  // more. Where there are many they're a shape, which recoloring keeps.
  recolored = recolor(block, fit.tileset.palettes)
  stray_count = colors.differences(block, recolored).size
  if stray_count > block.items.size / 8 { return recolored }
  nearest_drawing(block, stray_count, fit, gallery) else recolored
}

// What the first palette would make of the tile that needs least of it, with grays in its empty
// entries.
fn stand_in(block: Picture, fit: Fit) -> Picture {
  proved require block.width <= fit.limits.tile_width and block.height <= fit.limits.tile_height
  claim result.extent() == block.extent() and result != block

  tile = fit.tileset.tiles.min_by(it => it.items.max() else 0) else panic("every slot is taken")
  drawn = tile.trimmed(block.extent()).map(position => {
    fit.tileset.palettes[0].color(position) else Color(0x0d0d0d * (position + 2))
  })

  // That's the block itself if the tile uses an entry past the limit. Then no pixel can be right.
  if drawn != block { drawn } else { block.map(color => Color(0xffffff - color)) }
}

fn nearest_drawing(block: Picture, within: Int, fit: Fit, gallery: Gallery) -> Picture? {
  proved require block.width <= fit.limits.tile_width and block.height <= fit.limits.tile_height
  claim if result is some(drawing) {
    fit.tileset.can_draw(drawing) and drawing.extent() == block.extent()
  }

  nearest = try gallery.nearest(block, fit.tileset.palettes, within)
  fit.tileset.draw(nearest.placement, block.extent())
}

// Takes the palette that can keep the most pixels, and gives each of the rest its nearest color.
fn recolor(block: Picture, palettes: [Palette]) -> Picture {
  claim result.width == block.width and result.height == block.height
  claim result != block or any palette in palettes { palette.has_all(block.items) }

  used = colors.by_use(block.items)
  choices = palettes.map(palette => filled_from(palette, used))
  allowed =
    choices.min_by(choice => harm(block, choice)) else panic("a plan has at least one palette")

  prove every palette in palettes { palette.has_all(block.items) or not palette.has_all(used) }
  block.map(color => colors.nearest(color, allowed))
}

// How many pixels would change if only these colors were allowed, and then by how much.
fn harm(block: Picture, allowed: [Color]) -> (Int, Int) {
  strays = block.items.filter(color => not allowed.has(color))
  (strays.size, strays.sum(color => colors.distance(color, colors.nearest(color, allowed))))
}

// The palette's colors, and as many more from `extra` as it has room for. It never takes them all,
// so there are pixels to blame even if the search left room unused.
fn filled_from(palette: Palette, extra: [Color]) -> List<Color> {
  claim palette.has_all(extra) or any color in extra { not result.has(color) }

  var filled = palette.colors()
  left_out = extra.last_where(color => not palette.has(color))
  for color in extra {
    invariant if left_out is some(missing) { not filled.has(missing) }

    if filled.size < palette.entries.size and color != left_out { filled.push_unique(color) }
  }

  filled
}

fn culprits_of(block: Picture, remedy: Picture, cell: Point, fit: Fit) -> List<Point> {
  claim if fit.cells.has(cell.x, cell.y)
      and block.extent() == fit.limits.visible(fit.scene.width, fit.scene.height, cell.x, cell.y) {
    are_culprits(result, block, remedy, cell, fit)
  }

  colors.differences(block, remedy).map(i => source_of(block.point_of(i), cell, fit))
}

// The scene's pixel at a point of a cell.
fn source_of(offset: Point, cell: Point, fit: Fit) -> Point {
  claim result.x == cell.x * fit.limits.tile_width + offset.x
  claim result.y == cell.y * fit.limits.tile_height + offset.y

  corner = fit.limits.corner_of(cell)
  Point { x: corner.x + offset.x, y: corner.y + offset.y }
}
