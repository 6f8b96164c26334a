// The project that's open, which is saved in the browser. Every change to it goes through here, and
// is one step for Undo.
import storage
import extra/undo { History }
import widgets/toasts
import ../rules/earlier_scenes { EarlierScenes }
import ../rules/limits { Limits }
import ../rules/locks { Locks }
import ../rules/project { Project }
import ../rules/repaint { Repaint }
import ./example

// Once another tab has changed the project, an Undo here would erase that tab's work.
live saved = storage.slot("project", example.castle(), on.outside_change: @history.clear())

pub live project = @saved.value

task report_damage {
  run while @saved.is_unreadable

  notice = "Your saved scene couldn’t be read, so this is the example."
  toasts.show(notice, kind: :error, duration: 0s)
}

// How a project took the place of the one before it, which says what that does to the earlier
// scenes.
pub type Arrival = edited | opened | brought_back

data Step { project: Project, arrival: Arrival }

var history = History<Step>.new(max_steps: 100)
var arrival = Arrival.edited

// The history is gone after a reload, so the earlier scenes are saved too. Browsers already have
// them under this key.
live saved_earlier_scenes = storage.slot("replaced", EarlierScenes {})

pub live earlier_scenes = @saved_earlier_scenes.value.projects

pub live can_undo = @history.can_undo()
pub live can_redo = @history.can_redo()

pub live locks: Locks = @project.locks.value

pub fn set_limits(limits: Limits) {
  claim before change_to(next) {
    next.scene == (old @project).scene and next.locks == (old @project).locks
  }

  if @project.locks.value.objection(limits) is some(reason) {
    return toasts.show("The limits weren’t changed. {reason}", kind: :error, duration: 10s)
  }

  change_to(Project { ..@project, limits })
}

// Replaces the locks, and the limits with ones that can hold them.
pub fn set_locks(next_locks: Locks, limits: Limits) {
  claim before change_to(next) { next.scene == (old @project).scene }

  change_to(Project { ..@project, limits, locks: Frozen.of(next_locks) })
}

// Returns false, and changes nothing, if the scene isn't the one that the repaint was made for.
pub fn apply(repaint: Repaint) -> Bool {
  spec was = old @project
  claim result == (was.scene == repaint.before)
  claim before change_to(next) {
    was.scene == repaint.before
      and next.scene == repaint.after
      and next.limits == was.limits
      and next.locks == was.locks
  }

  claim if result { change_to called }

  var next = copy @project
  is_applied = repaint.apply(edit next.scene)
  if is_applied { change_to(next) }
  is_applied
}

fn change_to(next: Project) {
  if next == @project { return }
  @history.record(present())
  @arrival = :edited
  @saved.set(next)
}

fn present() -> Step { Step { project: @project, arrival: @arrival } }

pub fn open(next: Project, how: Arrival) {
  @history.record(present())
  take_step(Step { project: next, arrival: how })
}

// Two scenes that changed places change back. Undoing anything else leaves the earlier scenes
// alone.
pub fn undo() {
  var previous = present()
  if not @history.undo(edit previous) { return }
  if @arrival is :brought_back { change_places_with(previous) } else { go_to(previous) }
}

pub fn redo() {
  var next = present()
  if @history.redo(edit next) { take_step(next) }
}

// Takes a step forward, for the first time or again.
fn take_step(step: Step) {
  match step.arrival {
    :edited => go_to(step)
    :opened => {
      if worth_keeping() is some(outgoing) { @saved_earlier_scenes.change(it => it.add(outgoing)) }
      go_to(step)
    }
    :brought_back => change_places_with(step)
  }
}

fn change_places_with(step: Step) {
  outgoing = worth_keeping()
  @saved_earlier_scenes.change(it => it.exchange(step.project, outgoing))
  go_to(step)

  // A full browser has room to keep a large scene only once a smaller one is the project.
  if @saved_earlier_scenes.has_failed { @saved_earlier_scenes.set(@saved_earlier_scenes.value) }
}

fn go_to(step: Step) {
  @arrival = step.arrival
  @saved.set(step.project)
}

// The open project, unless it's the example or blank. Those can be had again, and would only push a
// painting out.
fn worth_keeping() -> Project? {
  scene = @project.scene
  is_blank = scene.items.all(color => color == scene.items[0])
  if is_blank or scene == example.castle().scene { none } else { copy @project }
}
