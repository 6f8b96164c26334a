// Everything that the page says about a scene.
import ../rules/colors { Picture }
import ../rules/fit { Fit }
import ../rules/grid { Point }
import ../rules/limits { Limits }
import ../rules/locks { Locks, unlocked }
import ./flaws { Flaw }
import ./planning
import ./usage { TileUse }

pub type Report {
  pub readonly fit: Fit,
  pub readonly flaws: List<Flaw>,

  // These two include the locked tiles and those that got no slot, though the list stops at the
  // most slots that any limits have. A cell whose colors have no palette has no tile yet, so
  // mending it may add one.
  pub readonly tiles: List<TileUse>,
  pub readonly slots_needed: Int,
}
  // The cells that are marked are exactly those that are unfitted.
  claim @flaws.map(flaw => flaw.cell) == @fit.unfitted_cells()

  // Each has the right reason, and some pixels to blame.
  claim every flaw in @flaws { flaw.is_true_of(@fit) }

  // The same scene, limits and locks always get the same fit, marks and count.
  claim @fit
    == Fit(@fit.scene, @fit.limits, planning.plan(@fit.scene, @fit.limits, @fit.locks), @fit.locks)
  claim @flaws == flaws.flaws_of(@fit)
  claim @slots_needed == planning.plan(@fit.scene, @fit.limits, @fit.locks).tiles.size

  // The locked slots are always counted.
  claim @slots_needed >= @fit.locks.tileset.tiles.size

// How a scene stands. `miscolored` has the marked cells whose colors have no palette.
pub data Figures { slots_needed: Int, slots_used: Int, flaw_count: Int, miscolored: List<Point> }

// Whether these are what the page will say of this scene, whenever it comes to be fitted.
pub spec fn Figures.are_of(self, scene: Picture, limits: Limits, locks: Locks) -> Bool {
  if Report(scene, limits, locks) returns report { report.figures() == self }
}

pub fn Report.new(scene: Picture, limits: Limits, locks: Locks = unlocked) -> Report {
  claim result.fit.scene == scene and result.fit.limits == limits and result.fit.locks == locks

  plan = planning.plan(scene, limits, locks)
  fit = Fit(scene, limits, plan, locks)
  Report {
    fit,
    flaws: flaws.flaws_of(fit),
    tiles: usage.tile_uses(fit, plan),
    slots_needed: plan.tiles.size,
  }
}

pub fn Report.figures(self) -> Figures {
  claim result.slots_needed == @slots_needed and result.slots_used == @fit.tileset.tiles.size
  claim result.flaw_count == @fit.cells.items.count(cell => cell is none)
  claim every cell: Point {
    result.miscolored.has(cell)
      == any flaw in @flaws { flaw.cell == cell and flaw.problem is not :no_slot }
  }

  Figures {
    slots_needed: @slots_needed,
    slots_used: @fit.tileset.tiles.size,
    flaw_count: @flaws.size,
    miscolored: @flaws.filter(flaw => flaw.problem.is_about_color()).map(flaw => flaw.cell),
  }
}

pub proof fn Report.figures_are_repeatable(self) {
  claim @figures().are_of(@fit.scene, @fit.limits, @fit.locks)
}

pub fn Report.flaw_at(self, cell: Point) -> read Flaw? {
  @flaws.first_where(flaw => flaw.cell == cell)
}
