// The project that's open, which is saved in the browser. Every change to it goes through here, and
// is one step for Undo.
import storage
import extra/undo { History }
import widgets/toasts
import ../rules/limits { Limits }
import ../rules/locks { Locks }
import ../rules/project { Project }
import ../rules/repaint { Repaint }
import ../rules/shelf { Shelf }
import ./example

// Once another tab has changed the project, an Undo here would erase that tab's work.
live saved = storage.slot("project", example.castle(), on.outside_change: @history.clear())

pub live project = @saved.value

task report_damage {
  run while @saved.is_unreadable

  notice = "Your saved scene couldn’t be read, so this is the example."
  toasts.show(notice, kind: :error, duration: 0s)
}

var history = History<Project>.new(max_steps: 100)

// The history is gone after a reload, so a project that's replaced whole is saved too.
live saved_shelf = storage.slot("replaced", Shelf {})

pub live replaced = @saved_shelf.value.projects

pub live can_undo = @history.can_undo()
pub live can_redo = @history.can_redo()

pub live locks: Locks = @project.locks.value

pub fn set_limits(limits: Limits) {
  claim before change_to(next) {
    next.scene == (old @project).scene and next.locks == (old @project).locks
  }

  if @project.locks.value.objection(limits) is some(reason) {
    return toasts.show("The limits weren’t changed. {reason}", kind: :error, duration: 10s)
  }

  change_to(Project { ..@project, limits })
}

// Replaces the locks, and the limits with ones that can hold them.
pub fn set_locks(next_locks: Locks, limits: Limits) {
  claim before change_to(next) { next.scene == (old @project).scene }

  change_to(Project { ..@project, limits, locks: Frozen.of(next_locks) })
}

// Returns false, and changes nothing, if the scene isn't the one that the repaint was made for.
pub fn apply(repaint: Repaint) -> Bool {
  spec was = old @project
  claim result == (was.scene == repaint.before)
  claim before change_to(next) {
    was.scene == repaint.before
      and next.scene == repaint.after
      and next.limits == was.limits
      and next.locks == was.locks
  }

  claim if result { change_to called }

  var next = copy @project
  is_applied = repaint.apply(edit next.scene)
  if is_applied { change_to(next) }
  is_applied
}

pub fn open(next: Project) {
  outgoing = copy @project
  if has_work(outgoing) { @saved_shelf.change(it => it.add(outgoing)) }
  change_to(next)
}

// The example and a blank scene can be had again, and would only push a painting off the shelf.
fn has_work(candidate: Project) -> Bool {
  scene = candidate.scene
  scene != example.castle().scene and scene.items.any(color => color != scene.items[0])
}

fn change_to(next: Project) {
  if next == @project { return }
  @history.record(@project)
  @saved.set(next)
}

pub fn undo() {
  var earlier = copy @project
  if @history.undo(edit earlier) { @saved.set(earlier) }
}

pub fn redo() {
  var later = copy @project
  if @history.redo(edit later) { @saved.set(later) }
}
