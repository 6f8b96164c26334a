// The repaints that are on offer, and the one that's being previewed.
import worker
import ../rules/project { Project }
import ../search/suggestion { Suggestion }
import ../search/suggestions
import ./analysis
import ./work

data Advice {
  project: Project,
  small: List<Suggestion>,
  full: Suggestion? = none,
  is_complete: Bool = false,
}

// Which of the offers is being previewed.
pub type Choice = small(position: Size) | full

var latest: Advice? = none
var chosen: Choice? = none

// The preview can be turned back to the scene as it is, to compare the two.
pub var shows_before = false

// Advice about an earlier scene, or other limits, is never offered.
live current: Advice? = if @latest?.project == work.project { @latest } else { none }

pub live small: List<Suggestion> = @current?.small else []
pub live full: Suggestion? = @current?.full
pub live is_searching = @current?.is_complete != true

pub live previewed: Suggestion? = match @chosen {
  some(:small(position)) => @small.get(position).map(suggestion => suggestion)
  some(:full) => @full
  none => none
}

task search {
  run while analysis.is_current
  restart on analysis.latest

  @chosen = none
  report = analysis.latest else return
  var advice = Advice { project: work.project, small: [] }
  advice.small = await worker.run(() => suggestions.small_repaints(report))
    else suggestions.small_repaints(report)
  @latest = advice

  // This one can take much longer, so the others don't wait for it.
  advice.full =
    await worker.run(() => suggestions.full_repaint(report)) else suggestions.full_repaint(report)
  advice.is_complete = true
  @latest = advice
}

pub fn is_previewing(choice: Choice) -> Bool { @chosen == choice and @previewed is not none }

pub fn preview(choice: Choice) {
  @chosen = choice
  @shows_before = false
}

pub fn compare(with_before: Bool) { @shows_before = with_before }

pub fn dismiss() { @chosen = none }

// Only what's being previewed can be applied.
pub fn apply_previewed() {
  suggestion = @previewed else return
  _ = work.apply(suggestion.repaint)
  dismiss()
}
