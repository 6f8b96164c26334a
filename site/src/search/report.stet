// Everything that the page says about a scene.
import ../rules/colors { Picture }
import ../rules/fit { Fit }
import ../rules/format
import ../rules/grid { Point }
import ../rules/lightness { Order }
import ../rules/limits { Limits }
import ../rules/locks { Locks, unlocked }
import ../rules/tileset { Tileset }
import ./flaws { Flaw }
import ./light_to_dark/changes { Changes }
import ./light_to_dark/ordering
import ./planning
import ./usage { TileUse }

pub type Report {
  pub readonly order: Order,
  pub readonly fit: Fit,
  pub readonly flaws: List<Flaw>,

  // These two include the locked tiles and those that got no slot, though the list stops at the
  // most slots that any limits have. A cell whose colors have no palette has no tile yet, so
  // mending it may add one.
  pub readonly tiles: List<TileUse>,
  pub readonly slots_needed: Int,

  // What the order changed. With the box off, that's nothing.
  pub readonly changes: Changes = Changes {},
}
  // The cells that are marked are exactly those that are unfitted.
  claim @flaws.map(flaw => flaw.cell) == @fit.unfitted_cells()

  // Each has the right reason, and some pixels to blame.
  claim every flaw in @flaws { flaw.is_true_of(plain_of(@fit)) }

  // The order adds no mark.
  claim @fit.marks_no_more_than(plain_of(@fit))

  // The same scene, limits, locks and order always get the same fit, marks and count.
  claim @flaws == flaws.flaws_of(plain_of(@fit), @fit)
  claim match @order {
    :as_found => @fit == plain_of(@fit) and @slots_needed == plan_of(@fit).tiles.size
    :light_to_dark => @fit == ordering.ordered_fit(plain_of(@fit))
      and @slots_needed == changes.supply(plan_of(@fit), plain_of(@fit), @fit).1
  }

  // The locked slots are always counted.
  claim @slots_needed >= @fit.locks.tileset.tiles.size

spec fn plan_of(fit: Fit) -> Tileset { planning.plan(fit.scene, fit.limits, fit.locks) }

// The plain fit is the one that the same scene, limits and locks get with the box off.
spec fn plain_of(fit: Fit) -> Fit { Fit(fit.scene, fit.limits, plan_of(fit), fit.locks) }

// How a scene stands. `miscolored` has the marked cells whose colors have no palette, and
// `unordered_count` is how many palettes are out of the order that was asked for, for any reason.
pub data Figures {
  slots_needed: Int,
  slots_used: Int,
  flaw_count: Int,
  miscolored: List<Point>,
  unordered_count: Int,
}

// Whether these are what the page will say of this scene, whenever it comes to be fitted.
pub spec fn Figures.are_of(
  self,
  scene: Picture,
  limits: Limits,
  locks: Locks,
  order: Order,
) -> Bool {
  if Report(scene, limits, locks, order) returns report { report.figures() == self }
}

pub fn Report.new(
  scene: Picture,
  limits: Limits,
  locks: Locks = unlocked,
  order: Order = :as_found,
) -> Report {
  claim result.fit.scene == scene and result.fit.limits == limits and result.fit.locks == locks
  claim result.order == order

  plan = planning.plan(scene, limits, locks)
  plain = Fit(scene, limits, plan, locks)
  match order {
    :as_found => Report {
      order,
      flaws: flaws.flaws_of(plain, plain),
      tiles: usage.tile_uses(plain, plan),
      slots_needed: plan.tiles.size,
      fit: plain,
    }
    :light_to_dark => {
      shown = ordering.ordered_fit(plain)
      (tiles, slots_needed) = changes.supply(plan, plain, shown)
      Report {
        order,
        flaws: flaws.flaws_of(plain, shown),
        tiles,
        slots_needed,
        changes: changes.between(plain, shown),
        fit: shown,
      }
    }
  }
}

// The numbers of the palettes that aren't in the order that was asked for.
pub fn Report.out_of_order(self) -> List<Int> {
  if @order is :as_found { [] } else { lightness.out_of_order(@fit.tileset.palettes) }
}

// Those same palettes, by whether a locked color would have to move or too few slots are free.
pub data Reasons { locks: List<Int>, slots: List<Int> }

pub fn Report.why_out_of_order(self) -> Reasons {
  // With the box ticked, each palette is listed under its reason, or runs from light to dark.
  claim every number, palette in @fit.tileset.palettes {
    listed = if @fit.is_held_by_locks(number) { result.locks } else { result.slots }
    if @order is :light_to_dark { listed.has(number) or format.runs_light_to_dark(palette) }
  }

  numbers = @out_of_order()
  Reasons {
    locks: numbers.filter(number => @fit.is_held_by_locks(number)),
    slots: numbers.filter(number => not @fit.is_held_by_locks(number)),
  }
}

pub fn Report.figures(self) -> Figures {
  claim result.slots_needed == @slots_needed and result.slots_used == @fit.tileset.tiles.size
  claim result.flaw_count == @fit.cells.items.count(cell => cell is none)
  claim result.unordered_count == match @order {
    :as_found => 0
    :light_to_dark => @fit.tileset.palettes.count(palette => not format.runs_light_to_dark(palette))
  }

  claim every cell: Point {
    result.miscolored.has(cell)
      == any flaw in @flaws { flaw.cell == cell and flaw.problem is not :no_slot }
  }

  Figures {
    slots_needed: @slots_needed,
    slots_used: @fit.tileset.tiles.size,
    flaw_count: @flaws.size,
    miscolored: @flaws.filter(flaw => flaw.problem.is_about_color()).map(flaw => flaw.cell),
    unordered_count: @out_of_order().size,
  }
}

pub proof fn Report.figures_are_repeatable(self) {
  claim @figures().are_of(@fit.scene, @fit.limits, @fit.locks, @order)
}

// Ticking the box marks no tile that wasn't marked.
pub proof fn ticking_adds_no_mark(off: Report, on: Report) {
  require off.order is :as_found and on.order is :light_to_dark
  require (on.fit.scene, on.fit.limits, on.fit.locks)
    == (off.fit.scene, off.fit.limits, off.fit.locks)
  claim every i, cell in on.fit.cells.items { cell is not none or off.fit.cells.items[i] is none }

  prove on.fit.marks_no_more_than(off.fit)
}

pub fn Report.flaw_at(self, cell: Point) -> read Flaw? {
  @flaws.first_where(flaw => flaw.cell == cell)
}
