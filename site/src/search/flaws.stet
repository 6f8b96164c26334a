// Explains why a cell is unfitted, and which of its pixels are to blame.
import ../rules/colors { Color, Picture }
import ../rules/fit { Fit }
import ../rules/grid { Point }
import ../rules/tileset { Palette }
import ./likeness { Gallery }

pub type Problem = too_many_colors(count: Int) | no_palette | no_slot

pub data Flaw {
  cell: Point,
  problem: Problem,

  // The nearest block that doesn't have the problem.
  remedy: Picture,

  // The pixels of the scene that the remedy would change.
  culprits: List<Point>,
}

pub fn Problem.is_about_color(self) -> Bool { self is not :no_slot }

pub fn diagnose(fit: Fit, gallery: Gallery, cell: Point) -> Flaw {
  claim result.cell == cell

  block = fit.limits.block(fit.scene, cell.x, cell.y)
  problem = problem_of(block, fit)
  remedy = remedy_for(block, problem, fit, gallery)
  Flaw { cell, problem, remedy, culprits: culprits_of(block, remedy, cell, fit) }
}

fn problem_of(block: Picture, fit: Fit) -> Problem {
  color_count = colors.tally(block.items).size
  if color_count > fit.limits.colors { return :too_many_colors(color_count) }
  has_palette = fit.tileset.palettes.any(palette => palette.encode(block) is not none)
  if has_palette { :no_slot } else { :no_palette }
}

fn remedy_for(block: Picture, problem: Problem, fit: Fit, gallery: Gallery) -> Picture {
  if problem is :no_slot {
    return nearest_drawing(block, block.items.size, fit, gallery)
      else panic("a tile that has a slot can be drawn in some palette")
  }

  // For a few stray pixels, a tile that already has a slot is the better remedy if it changes no
  // more. Where there are many they're a shape, which recoloring keeps.
  recolored = recolor(block, fit.tileset.palettes)
  stray_count = colors.differences(block, recolored).size
  if stray_count > block.items.size / 8 { return recolored }
  nearest_drawing(block, stray_count, fit, gallery) else recolored
}

fn nearest_drawing(block: Picture, within: Int, fit: Fit, gallery: Gallery) -> Picture? {
  nearest = try gallery.nearest(block, fit.tileset.palettes, within)
  fit.tileset.draw(nearest.placement)
}

// Takes the palette that can keep the most pixels, and gives each of the rest its nearest color.
fn recolor(block: Picture, palettes: [Palette]) -> Picture {
  used = colors.by_use(block.items)
  choices = palettes.map(palette => filled_from(palette, used))
  allowed =
    choices.min_by(choice => harm(block, choice)) else panic("a plan has at least one palette")

  block.map(color => colors.nearest(color, allowed))
}

// How many pixels would change if only these colors were allowed, and then by how much.
fn harm(block: Picture, allowed: [Color]) -> (Int, Int) {
  strays = block.items.filter(color => not allowed.has(color))
  (strays.size, strays.sum(color => colors.distance(color, colors.nearest(color, allowed))))
}

// The palette's colors, and as many more from `extra` as it has room for.
fn filled_from(palette: Palette, extra: [Color]) -> List<Color> {
  var filled = palette.colors()
  for color in extra {
    if filled.size < palette.entries.size { filled.push_unique(color) }
  }

  filled
}

// A pixel that hangs over the scene's edge is a copy of the edge, so that's what is blamed.
fn culprits_of(block: Picture, remedy: Picture, cell: Point, fit: Fit) -> List<Point> {
  corner = fit.limits.corner_of(cell)
  var culprits = Set<Point>()
  for position in colors.differences(block, remedy) {
    offset = block.point_of(position)
    culprits.add(Point {
      x: min(corner.x + offset.x, fit.scene.width - 1),
      y: min(corner.y + offset.y, fit.scene.height - 1),
    })
  }

  culprits.keys()
}
