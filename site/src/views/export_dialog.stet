// Gives out the palettes, tiles and map, or says why it can't yet.
import icons { Icon }
import extra/code_view { Code }
import widgets/dialog { Dialog }
import ../rules/fit { Fit }
import ../rules/reading
import ../state/analysis
import ../state/exports
import ./pixels { Pixels }

pub view ExportDialog(on.close) {
  <Dialog class="export" aria-label="Export" on.close={on.close()}>
    <h2>"Export"</h2>
    if analysis.is_current and analysis.latest is some(report) {
      <Outcome fit={report.fit} on.close={on.close()}/>
    } else {
      <p>"Fitting the scene…"</p>
    }
  </Dialog>
}

view Outcome(fit: Fit, on.close) {
  if exports.text is some(text) {
    <Rebuilt text={text}/>
    <Listing/>
    <footer>
      <button on.click={on.close()}>"Close"</button>
      <button class="primary" autofocus on.click={exports.download()}>
        <Icon name={icons.download}/>"Download"
      </button>
    </footer>
  } else {
    <p>
      "An export has to give back exactly what you painted, and the console can’t draw "
      "{fit.unfitted_cells().size.with_noun("marked tile", "marked tiles")}. "
      "Paint over the blinking pixels, apply a repaint or raise a limit."
    </p>
    <footer>
      <button class="primary" autofocus on.click={on.close()}>"Back to the scene"</button>
    </footer>
  }
}

// This is the only code that app.stet allows to copy to the clipboard, so it takes no text.
view Listing() {
  if exports.text is some(text) {
    <Code text={text} title="scene.txt" line_numbers={false}/>
  }
}

// Draws the scene from the text alone, as whoever gets the text would.
view Rebuilt(text: Str) {
  sheet = reading.read_sheet(text) catch _ { panic("an export can be read") }
  picture = sheet.rebuild() else panic("an export can be rebuilt")

  <div class="rebuilt">
    <Pixels picture={picture} role="img" aria-label="The scene, rebuilt from the export"/>
    <div>
      <p class="exact">
        <Icon name={icons.circle_check}/>"All {picture.items.size.with_commas()} pixels match"
      </p>
      <p>
        "This picture was rebuilt from the text below, which has "
        "{sheet.tileset.palettes.size.with_noun("palette", "palettes")}, "
        "{sheet.tileset.tiles.size.with_noun("tile", "tiles")} and a map of "
        "{sheet.map.width} by {sheet.map.height}."
      </p>
    </div>
  </div>
}
