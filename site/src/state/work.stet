// The project that's open. Every change to it goes through here, and is one step for Undo.
import extra/undo { History }
import ../rules/limits { Limits }
import ../rules/project { Project }
import ./example

pub var project = example.castle()

var history = History<Project>.new(max_steps: 100)

pub live can_undo = @history.can_undo()
pub live can_redo = @history.can_redo()

pub fn set_limits(limits: Limits) { open(Project { scene: @project.scene, limits }) }

pub fn open(next: Project) {
  if next == @project { return }
  @history.record(replace(edit @project, next))
}

pub fn undo() { @history.undo(edit @project) }

pub fn redo() { @history.redo(edit @project) }
