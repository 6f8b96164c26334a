// The keyboard's shortcuts.
import widgets/shortcuts { Command, Listener }
import ../rules/grid
import ./advice
import ./dialogs
import ./overlays
import ./tools { Tool }
import ./work

pub type Id =
  | tool(Tool)
  | flip(grid.Flip)
  | undo
  | redo
  | toggle_grid
  | toggle_marks
  | close_preview
  | show(dialogs.Kind)

pub live all = Tool.all.map(command_for) + other_commands()

fn command_for(tool: Tool) -> Command<Id> {
  Command { id: Id.tool(tool), label: tool.label, keys: tool.shortcut }
}

fn other_commands() -> List<Command<Id>> {
  [
    Command { id: Id.flip(:across), label: "Flip the stamp across", keys: "x" },
    Command { id: Id.flip(:down), label: "Flip the stamp down", keys: "y" },
    Command { id: Id.toggle_grid, label: "Show or hide the grid", keys: "g" },
    Command { id: Id.toggle_marks, label: "Show or hide the marks", keys: "m" },
    Command { id: Id.close_preview, label: "Close a preview", keys: "escape" },
    Command { id: Id.undo, label: "Undo", keys: "mod+z" },
    Command { id: Id.redo, label: "Redo", keys: "mod+shift+z" },
    Command { id: Id.show(:exporting), label: "Export", keys: "e" },
    Command { id: Id.show(:help), label: "Help", keys: "?" },
  ]
}

var listener = Listener()

pub fn press(event: KeyEvent) {
  id = @listener.press(event, @all) else return
  match id {
    :tool(tool) => tools.choose(tool)
    :flip(flip) => tools.flip_tile(flip)
    :undo => work.undo()
    :redo => work.redo()
    :toggle_grid => overlays.toggle_grid()
    :toggle_marks => overlays.toggle_marks()
    :close_preview => advice.dismiss()
    :show(kind) => dialogs.show(kind)
  }
}
