import uploads { DropZone }
import widgets/toasts { ToastList }
import widgets/tooltips { Tooltips }
import ./rules/writing
import ./state/advice
import ./state/analysis
import ./state/commands
import ./state/exports
import ./state/files
import ./state/locking
import ./state/painting
import ./state/settings
import ./state/work
import ./views/color_bar { ColorBar }
import ./views/dialog_host { DialogHost }
import ./views/easel
import ./views/export_dialog
import ./views/inspector { Inspector }
import ./views/limits_form { LimitsForm }
import ./views/locks_panel { LocksPanel }
import ./views/palettes { Palettes }
import ./views/repaints { Repaints }
import ./views/stage { Stage }
import ./views/tile_sheet { TileSheet }
import ./views/toolbar { Toolbar }
import ./views/top_bar { TopBar }
import ./views/verdict { Verdict }

// A suggested repaint is applied only by the Apply button, which applies the one that's previewed.
claim never uses advice.apply_previewed except [repaints.ApplyButton]
claim never uses work.apply except [advice.apply_previewed, painting.release]

// The project changes in no other way than these, and none of them can be handed a repaint.
claim never uses painting.press except [easel.Easel]

claim never uses work.open except [
  files.open,
  files.open_castle,
  files.bring_back,
  files.start_scene,
]

claim never uses work.set_locks except [locking.lock, locking.unlock, files.load_locks]

claim never uses Storage.set except [
  work.apply,
  work.open,
  work.set_limits,
  work.set_locks,
  work.undo,
  work.redo,
  settings.set_light_to_dark,
]

// An export is given out in just two ways, and both take it from state/exports.stet.
claim never uses Files.download except [exports.download, files.save_picture]
claim never uses Clipboard.write except [export_dialog.Listing]
claim never uses writing.write except [exports.current_text]

view Page() {
  <DropZone
    class="studio dark"
    on.files={files.open_first(value)}
    on.keydown={commands.press(event)}
  >
    <TopBar/>
    <aside class="panel hardware" aria-label="Console memory">
      <LimitsForm/>
      if analysis.latest is some(report) {
        <Palettes report={report}/>
        <TileSheet report={report}/>
      }
    </aside>
    <main class="workbench">
      <Toolbar/>
      <Stage/>
      <Inspector/>
      <ColorBar/>
    </main>
    <aside class="panel findings" aria-label="Findings">
      if analysis.latest is some(report) {
        <Verdict report={report}/>
        <LocksPanel/>
        <Repaints report={report}/>
      }
    </aside>
    <DialogHost/>
    <ToastList/>
    <Tooltips/>
  </DropZone>
}
