// Looks for repaints that would help. Each one is tried on a copy of the scene, which is then
// fitted again, and suggestion.stet decides whether it can be offered.
import ../rules/colors { Picture }
import ../rules/fit { Fit }
import ../rules/grid { Point }
import ./likeness { Gallery }
import ./photos
import ./report { Report }
import ./suggestion { Purpose, Suggestion }

const most_color_mends = 3
const most_slot_savers = 5

// Each trial fits the whole scene again, so only so many that don't help are put up with.
const spare_trials = 4
const most_mending_rounds = 10

// New pixels for some cells, which haven't been tried yet.
data Idea { patches: List<(Point, Picture)>, pixel_count: Int }

// Small repaints, each of which mends a cell's colors or frees a slot. If a copy of a tile would
// take that slot at once, the repaint is offered for the palettes that it puts in order.
pub fn small_repaints(report: Report) -> List<Suggestion> {
  best_of(color_ideas(report), [:mend_colors], most_color_mends, report)
    + best_of(slot_ideas(report), [:free_slot, :order_palettes], most_slot_savers, report)
}

// One repaint that mends every marked cell, or as many as it can.
pub fn full_repaint(report: Report) -> Suggestion? {
  (scene, limits, locks) = (report.fit.scene, report.fit.limits, report.fit.locks)
  var latest = if photos.has_photo(scene) {
    Report(photos.reduce_colors(report.fit), limits, locks, report.order)
  } else {
    copy report
  }

  for _ in 0..most_mending_rounds {
    if latest.flaws.is_empty() { break }
    latest = patched(latest, latest.flaws.map(flaw => (flaw.cell, flaw.remedy)))
  }

  // A remedy may count on a locked palette's empty entries being filled just as they were, and the
  // next fit can miss that every time. A copy of another cell asks nothing new of it.
  for _ in 0..most_mending_rounds {
    if latest.flaws.is_empty() or locks.is_empty() { break }
    latest = patched(latest, copies_of_fitted_cells(latest))
  }

  suggestion.between(report, latest, :mend_all)
}

// For each marked cell, the fitted one that's most like it.
fn copies_of_fitted_cells(report: Report) -> List<(Point, Picture)> {
  fit = report.fit
  blocks = fit.limits.blocks(fit.scene)
  positions = grid.numbers(blocks.items.size).filter(i => fit.cells.items[i] is not none)
  fitted = Set.of(positions.map(i => blocks.items[i])).keys()
  report.flaws.map(flaw => {
    block = blocks.at(flaw.cell.x, flaw.cell.y)
    copies =
      fitted.map(it => it.trimmed(block.extent())).filter(it => it.extent() == block.extent())
    (flaw.cell, copies.min_by(it => colors.differences(block, it).size) else flaw.remedy)
  })
}

fn best_of(ideas: [Idea], purposes: [Purpose], most: Int, report: Report) -> List<Suggestion> {
  var found = List<Suggestion>()
  for idea in ideas.first_items(most + spare_trials) {
    if found.size == most { break }
    after = patched(report, idea.patches)
    served = purposes.filter_map(purpose => suggestion.between(report, after, purpose))
    found.push(served.first() else continue)
  }

  found
}

fn color_ideas(report: Report) -> List<Idea> {
  report.flaws
    .filter(flaw => flaw.problem.is_about_color())
    .map(flaw => Idea { patches: [(flaw.cell, flaw.remedy)], pixel_count: flaw.culprits.size })
    .sorted_by(idea => idea.pixel_count)
}

// For each new tile, tries drawing all its cells with other tiles. The smallest repaints come
// first.
fn slot_ideas(report: Report) -> List<Idea> {
  gallery = Gallery(report.fit.tileset.tiles, report.fit.extents())
  var ideas = List<Idea>(), swaps = Set<(Size, Size)>()
  for use in reverse report.tiles[report.fit.locks.tileset.tiles.size..] {
    (idea, model) = redraw_without(use.slot, use.cells, report.fit, gallery) else continue

    // Repainting A as B is the same saving as repainting B as A, so only one is offered.
    if swaps.has((model, use.slot)) { continue }
    swaps.add((use.slot, model))
    ideas.push(idea)
  }

  ideas.sorted_by(idea => idea.pixel_count)
}

// Gives the idea, and a slot that it uses in this one's place. A repaint is small if it changes
// no more than half a tile's worth of pixels in all.
fn redraw_without(slot: Size, cells: [Point], fit: Fit, gallery: Gallery) -> (Idea, Size)? {
  var idea = Idea { patches: [], pixel_count: 0 }, model = slot
  for cell in cells {
    block = fit.limits.block(fit.scene, cell.x, cell.y)
    pixels_left = fit.limits.tile_area() / 2 - idea.pixel_count
    nearest = try gallery.nearest(block, fit.tileset.palettes, pixels_left, except: slot)
    idea.patches.push((cell, try fit.tileset.draw(nearest.placement, block.extent())))
    idea.pixel_count += nearest.difference
    model = nearest.placement.slot
  }

  (idea, model)
}

fn patched(report: Report, patches: [(Point, Picture)]) -> Report {
  var scene = copy report.fit.scene
  for (cell, block) in patches {
    corner = report.fit.limits.corner_of(cell)
    scene.paste(block, corner.x, corner.y)
  }

  Report(scene, report.fit.limits, report.fit.locks, report.order)
}
