// A repaint that's fit to be offered. suggestions.stet looks for them, and isn't trusted: whatever
// it comes up with, a Suggestion has true figures and does what it's offered for.
import ../rules/grid { Point }
import ../rules/lightness { Order }
import ../rules/limits { Limits }
import ../rules/locks { Locks }
import ../rules/project { Project }
import ../rules/repaint { Repaint }
import ./report { Figures, Report }

pub type Purpose = mend_colors | free_slot | order_palettes | mend_all

pub type Suggestion {
  pub readonly purpose: Purpose,
  pub readonly repaint: Repaint,
  pub readonly limits: Limits,
  pub readonly locks: Locks,
  pub readonly order: Order,

  // The cells that it changes.
  pub readonly cells: List<Point>,

  // How the scene stands now, and how it would stand afterward.
  pub readonly before: Figures,
  pub readonly after: Figures,
}
  // Its figures are those that fitting each of its two scenes afresh would give.
  claim @before.are_of(@repaint.before, @limits, @locks, @order)
  claim @after.are_of(@repaint.after, @limits, @locks, @order)

  claim @repaint.pixel_count() > 0
  claim @cells
    == Set.of(@repaint.changed.map(i => @limits.cell_of(@repaint.before.point_of(i)))).keys()

  // It does what it's offered for.
  claim match @purpose {
    :mend_colors => @after.miscolored.size < @before.miscolored.size
    :free_slot => @after.slots_needed < @before.slots_needed
    :order_palettes =>
      @after.unordered_count < @before.unordered_count and @after.flaw_count <= @before.flaw_count
    :mend_all => @after.flaw_count < @before.flaw_count
  }

  // A cell that has no palette needs no slot, but spoiling one never passes for a saving.
  claim if @purpose is :free_slot | :order_palettes {
    every cell in @after.miscolored { @before.miscolored.has(cell) }
  }

  // The slots that it frees are never locked ones.
  claim @after.slots_needed >= @locks.tileset.tiles.size
  claim @after.slots_used >= @locks.tileset.tiles.size

  // Freeing a slot never stops a scene from being exported, and takes a tile out of its export.
  claim if @purpose is :free_slot and @before.flaw_count == 0 {
    @after.flaw_count == 0 and @after.slots_used < @before.slots_used
  }

pub fn Suggestion.is_for(self, project: Project, order: Order) -> Bool {
  @limits == project.limits
    and @locks == project.locks.value
    and @order == order
    and @repaint.before == project.scene
}

// The repaint from one report's scene to the other's, or none if that doesn't serve the purpose.
pub fn between(before: Report, after: Report, purpose: Purpose) -> Suggestion? {
  require after.fit.limits == before.fit.limits and after.fit.locks == before.fit.locks
  require after.order == before.order
  claim (result is not none) == helps(purpose, before.figures(), after.figures())
  claim if result is some(found) {
    found.purpose == purpose
      and found.limits == before.fit.limits
      and found.locks == before.fit.locks
      and found.order == before.order
      and found.repaint.before == before.fit.scene
      and found.repaint.after == after.fit.scene
  }

  // Fitting either scene again would give the figures that its report has.
  proof {
    before.figures_are_repeatable()
    after.figures_are_repeatable()
  }

  (now, then) = (before.figures(), after.figures())
  if not helps(purpose, now, then) { return none }

  // The figures differ, so the scenes have to.
  prove before.fit.scene != after.fit.scene

  (repaint, limits) = (Repaint(before.fit.scene, after.fit.scene), before.fit.limits)
  cells = Set.of(repaint.changed.map(i => limits.cell_of(repaint.before.point_of(i)))).keys()
  Suggestion {
    purpose,
    repaint,
    limits,
    locks: before.fit.locks,
    order: before.order,
    cells,
    before: now,
    after: then,
  }
}

fn helps(purpose: Purpose, before: Figures, after: Figures) -> Bool {
  match purpose {
    :mend_colors => after.miscolored.size < before.miscolored.size
    :free_slot => frees_a_slot(before, after)
    :order_palettes => orders_more(before, after)
    :mend_all => after.flaw_count < before.flaw_count
  }
}

fn frees_a_slot(before: Figures, after: Figures) -> Bool {
  after.slots_needed < before.slots_needed
    and spoils_no_colors(before, after)
    and (before.flaw_count > 0 or (after.flaw_count == 0 and after.slots_used < before.slots_used))
}

fn orders_more(before: Figures, after: Figures) -> Bool {
  after.unordered_count < before.unordered_count
    and after.flaw_count <= before.flaw_count
    and spoils_no_colors(before, after)
}

fn spoils_no_colors(before: Figures, after: Figures) -> Bool {
  already_miscolored = Set.of(before.miscolored)
  after.miscolored.all(cell => already_miscolored.has(cell))
}
