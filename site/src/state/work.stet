// The project that's open. Every change to it goes through here, and is one step for Undo.
import extra/undo { History }
import ../rules/limits { Limits }
import ../rules/project { Project }
import ../rules/repaint { Repaint }
import ./example

pub var project = example.castle()

var history = History<Project>.new(max_steps: 100)

pub live can_undo = @history.can_undo()
pub live can_redo = @history.can_redo()

pub fn set_limits(limits: Limits) { open(Project { scene: @project.scene, limits }) }

// Returns false, and changes nothing, if the scene isn't the one that the repaint was made for.
pub fn apply(repaint: Repaint) -> Bool {
  var next = copy @project
  is_applied = repaint.apply(edit next.scene)
  open(next)
  is_applied
}

pub fn open(next: Project) {
  if next == @project { return }
  @history.record(replace(edit @project, next))
}

pub fn undo() { @history.undo(edit @project) }

pub fn redo() { @history.redo(edit @project) }
