// Everything that the page says about a scene.
import ../rules/colors { Picture }
import ../rules/fit { Fit }
import ../rules/grid { Point }
import ../rules/limits { Limits }
import ./flaws { Flaw }
import ./likeness { Gallery }
import ./planning
import ./usage { TileUse }

pub type Report {
  pub readonly fit: Fit,
  pub readonly flaws: List<Flaw>,

  // These two include the tiles that got no slot. A cell whose colors have no palette has no tile
  // yet, so mending it may add one.
  pub readonly tiles: List<TileUse>,
  pub readonly slots_needed: Int,
}
  // The cells that are marked are exactly those that are unfitted.
  claim @flaws.map(flaw => flaw.cell) == @fit.unfitted_cells()

  // Each has the right reason, and some pixels to blame.
  claim every flaw in @flaws { flaw.is_true_of(@fit) }

pub fn Report.new(scene: Picture, limits: Limits) -> Report {
  claim result.fit.scene == scene and result.fit.limits == limits

  plan = planning.plan(scene, limits)
  fit = Fit(scene, limits, plan)
  gallery = Gallery(fit.tileset.tiles)
  found = fit.unfitted_cells().map(cell => flaws.diagnose(fit, gallery, cell))
  Report { fit, flaws: found, tiles: usage.tile_uses(fit, plan), slots_needed: plan.tiles.size }
}

// The cells whose colors have no palette.
pub fn Report.miscolored_cells(self) -> List<Point> {
  @flaws.filter(flaw => flaw.problem.is_about_color()).map(flaw => flaw.cell)
}

pub fn Report.flaw_at(self, cell: Point) -> read Flaw? {
  @flaws.first_where(flaw => flaw.cell == cell)
}
