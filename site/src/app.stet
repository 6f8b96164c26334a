import uploads { DropZone }
import widgets/toasts { ToastList }
import widgets/tooltips { Tooltips }
import ./state/analysis
import ./state/commands
import ./state/files
import ./views/color_bar { ColorBar }
import ./views/dialog_host { DialogHost }
import ./views/inspector { Inspector }
import ./views/limits_form { LimitsForm }
import ./views/palettes { Palettes }
import ./views/repaints { Repaints }
import ./views/stage { Stage }
import ./views/tile_sheet { TileSheet }
import ./views/toolbar { Toolbar }
import ./views/top_bar { TopBar }
import ./views/verdict { Verdict }

view Page() {
  <DropZone
    class="studio dark"
    on.files={files.open_first(value)}
    on.keydown={commands.press(event)}
  >
    <TopBar/>
    <aside class="panel hardware" aria-label="Console memory">
      <LimitsForm/>
      if analysis.latest is some(report) {
        <Palettes fit={report.fit}/>
        <TileSheet report={report}/>
      }
    </aside>
    <main class="workbench">
      <Toolbar/>
      <Stage/>
      <Inspector/>
      <ColorBar/>
    </main>
    <aside class="panel findings" aria-label="Findings">
      if analysis.latest is some(report) {
        <Verdict report={report}/>
        <Repaints report={report}/>
      }
    </aside>
    <DialogHost/>
    <ToastList/>
    <Tooltips/>
  </DropZone>
}
