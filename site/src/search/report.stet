// Everything that the page says about a scene.
import ../rules/colors { Picture }
import ../rules/fit { Fit }
import ../rules/grid { Point }
import ../rules/lightness { Order }
import ../rules/limits { Limits, max_slots }
import ../rules/locks { Locks, unlocked }
import ../rules/tileset { Tileset }
import ./flaws { Flaw }
import ./planning
import ./reordering
import ./usage { TileUse }

pub type Report {
  pub readonly order: Order,
  pub readonly fit: Fit,
  pub readonly flaws: List<Flaw>,

  // These two include the locked tiles and those that got no slot, though the list stops at the
  // most slots that any limits have. A cell whose colors have no palette has no tile yet, so
  // mending it may add one.
  pub readonly tiles: List<TileUse>,
  pub readonly slots_needed: Int,

  // How many palettes the order changed, and how many tiles it added.
  pub readonly reordered_count: Int,
  pub readonly copy_count: Int,
}
  // The cells that are marked are exactly those that are unfitted.
  claim @flaws.map(flaw => flaw.cell) == @fit.unfitted_cells()

  // Each has the right reason, and some pixels to blame.
  claim every flaw in @flaws { flaw.is_true_of(as_found(@fit)) }

  // The order only rearranges what the search found, and adds no mark.
  claim @fit.is_reordering_of(as_found(@fit))
  claim if @order is :as_found { @fit == as_found(@fit) }
  claim @reordered_count == range_list(0, @fit.tileset.palettes.size).count(number => {
    @fit.tileset.palettes[number] != as_found(@fit).tileset.palettes[number]
  })

  // The same scene, limits, locks and order always get the same fit, marks and count.
  claim @fit == arranged(as_found(@fit), @order)
  claim @flaws == flaws_left(as_found(@fit), @fit)
  claim @slots_needed == supply(plan_of(@fit), as_found(@fit), @fit).1

  // The locked slots are always counted.
  claim @slots_needed >= @fit.locks.tileset.tiles.size

spec fn plan_of(fit: Fit) -> Tileset { planning.plan(fit.scene, fit.limits, fit.locks) }

// The fit that the scene has with "Light to dark" off.
spec fn as_found(fit: Fit) -> Fit { Fit(fit.scene, fit.limits, plan_of(fit), fit.locks) }

// How a scene stands. `miscolored` has the marked cells whose colors have no palette, and
// `unordered_count` is how many palettes are left out of order for want of slots.
pub data Figures {
  slots_needed: Int,
  slots_used: Int,
  flaw_count: Int,
  miscolored: List<Point>,
  unordered_count: Int,
}

// Whether these are what the page will say of this scene, whenever it comes to be fitted.
pub spec fn Figures.are_of(
  self,
  scene: Picture,
  limits: Limits,
  locks: Locks,
  order: Order,
) -> Bool {
  if Report(scene, limits, locks, order) returns report { report.figures() == self }
}

pub fn Report.new(
  scene: Picture,
  limits: Limits,
  locks: Locks = unlocked,
  order: Order = :as_found,
) -> Report {
  claim result.fit.scene == scene and result.fit.limits == limits and result.fit.locks == locks
  claim result.order == order

  plan = planning.plan(scene, limits, locks)
  found = Fit(scene, limits, plan, locks)
  fit = arranged(found, order)
  (tiles, slots_needed) = supply(plan, found, fit)
  (before, after) = (found.tileset, fit.tileset)
  Report {
    order,
    flaws: flaws_left(found, fit),
    tiles,
    slots_needed,
    reordered_count: grid.numbers(after.palettes.size)
      .count(number => after.palettes[number] != before.palettes[number]),
    copy_count: after.tiles.size - before.tiles.size,
    fit,
  }
}

fn arranged(found: Fit, order: Order) -> Fit {
  if order is :light_to_dark { reordering.light_to_dark(found) } else { found }
}

// The same pixels are blamed in either order, but a tile with new digits may happen to draw a cell
// that had no slot.
fn flaws_left(found: Fit, fit: Fit) -> List<Flaw> {
  flaws.flaws_of(found).filter(flaw => fit.placement_at(flaw.cell) is none)
}

// The tiles, and how many slots they need. One that got no slot is needed while a cell waits for
// it.
fn supply(plan: Tileset, found: Fit, fit: Fit) -> (List<TileUse>, Int) {
  uses = usage.tile_uses(found, plan)
  if fit == found { return (uses, plan.tiles.size) }

  slotless = uses.filter(use => use.slot >= found.tileset.tiles.size)
  waiting = slotless
    .map(use => TileUse { ..use, cells: use.cells.filter(cell => fit.placement_at(cell) is none) })
    .filter(use => not use.cells.is_empty())
  unlisted_count = plan.tiles[min(plan.tiles.size, max_slots)..].size
  tiles = usage.tile_uses(fit, fit.tileset) + waiting
  (tiles, fit.tileset.tiles.size + waiting.size + unlisted_count)
}

// The palettes that aren't in the order that was asked for, because of locks or else of slots.
pub fn Report.out_of_order(self, by_locks: Bool) -> List<Int> {
  if @order is :as_found { return [] }
  palettes = @fit.tileset.palettes
  grid.numbers(palettes.size).filter(number => {
    not lightness.is_ordered(palettes[number]) and @fit.is_held_by_locks(number) == by_locks
  })
}

pub fn Report.figures(self) -> Figures {
  claim result.slots_needed == @slots_needed and result.slots_used == @fit.tileset.tiles.size
  claim result.flaw_count == @fit.cells.items.count(cell => cell is none)
  claim every cell: Point {
    result.miscolored.has(cell)
      == any flaw in @flaws { flaw.cell == cell and flaw.problem is not :no_slot }
  }

  Figures {
    slots_needed: @slots_needed,
    slots_used: @fit.tileset.tiles.size,
    flaw_count: @flaws.size,
    miscolored: @flaws.filter(flaw => flaw.problem.is_about_color()).map(flaw => flaw.cell),
    unordered_count: @out_of_order(by_locks: false).size,
  }
}

pub proof fn Report.figures_are_repeatable(self) {
  claim @figures().are_of(@fit.scene, @fit.limits, @fit.locks, @order)
}

pub fn Report.flaw_at(self, cell: Point) -> read Flaw? {
  @flaws.first_where(flaw => flaw.cell == cell)
}
