import ../state/dialogs
import ./export_dialog { ExportDialog }
import ./help_dialog { HelpDialog }
import ./size_dialog { SizeDialog }

pub view DialogHost() {
  match dialogs.showing {
    some(:exporting) => <ExportDialog on.close={dialogs.close()}/>
    some(:new_scene) => <SizeDialog keeps_art={false} on.close={dialogs.close()}/>
    some(:resizing) => <SizeDialog keeps_art={true} on.close={dialogs.close()}/>
    some(:help) => <HelpDialog on.close={dialogs.close()}/>
    none => {}
  }
}
