// The repaints that are on offer, and the one that's being previewed.
import worker
import ../rules/lightness { Order }
import ../rules/project { Project }
import ../search/suggestion { Suggestion }
import ../search/suggestions
import ./analysis
import ./settings
import ./work

data Advice {
  project: Project,
  order: Order,
  small: List<Suggestion>,
  full: Suggestion? = none,
  is_complete: Bool = false,
}

// Which of the offers is being previewed.
pub type Choice = small(position: Size) | full

var latest: Advice? = none
var chosen: Choice? = none

// The preview can be turned back to the scene as it is, to compare the two.
pub var shows_before = false

// Advice about an earlier scene, or other limits, locks or order, is never offered.
live current: Advice? = if @latest?.project == work.project and @latest?.order == settings.order {
  @latest
} else {
  none
}

pub live small: List<Suggestion> = @current?.small else []
pub live full: Suggestion? = @current?.full
pub live is_searching = @current?.is_complete != true

live picked: Suggestion? = match (@current, @chosen) {
  (some(advice), some(:small(position))) if position < advice.small.size => advice.small[position]
  (some(advice), some(:full)) => advice.full
  else => none
}

// The suggestion is tested itself, since a proof can't follow what comes back from a worker.
pub live previewed: Suggestion? = match @picked {
  some(suggestion) if suggestion.is_for(work.project, settings.order) => suggestion
  else => none
}

task search {
  run while analysis.is_current
  restart on analysis.latest

  @chosen = none
  report = analysis.latest else return
  var advice = Advice { project: work.project, order: report.order, small: [] }
  advice.small = await worker.run(() => suggestions.small_repaints(report))
    else suggestions.small_repaints(report)
  @latest = advice

  // This one can take much longer, so the others don't wait for it.
  advice.full =
    await worker.run(() => suggestions.full_repaint(report)) else suggestions.full_repaint(report)
  advice.is_complete = true
  @latest = advice
}

pub fn is_previewing(choice: Choice) -> Bool { @chosen == choice and @previewed is not none }

pub fn preview(choice: Choice) {
  @chosen = choice
  @shows_before = false
}

pub fn compare(with_before: Bool) { @shows_before = with_before }

pub fn dismiss() { @chosen = none }

// Only what's being previewed can be applied.
pub fn apply_previewed() {
  claim before work.apply(repaint) { (old @previewed) is some(shown) and repaint == shown.repaint }
  claim work.apply.calls.size == if (old @previewed) is none { 0 } else { 1 }

  // What's previewed is always for the present scene, limits and locks, so it's never refused.
  claim if (old @previewed) is some(shown) {
    work.apply returned true
      and shown.limits == (old work.project).limits
      and shown.locks == (old work.project).locks.value
      and shown.order == old settings.order
  }

  suggestion = @previewed else return
  _ = work.apply(suggestion.repaint)
  dismiss()
}
