import widgets/dialog { Dialog }
import widgets/shortcuts
import ../state/commands

pub view HelpDialog(on.close) {
  <Dialog class="help" aria-label="Help" on.close={on.close()}>
    <h2>"How it works"</h2>
    <p>
      "An old console can’t show just any picture. It builds the screen from a small stock of tiles, "
      "and colors each with one of a few palettes. A tile can be flipped, or shown in another "
      "palette, at no cost."
    </p>
    <p>
      "Enter your console’s limits and paint. A tile is outlined in "
      <strong class="for-color">"pink"</strong>" if its colors don’t fit a palette, and in "
      <strong class="for-slot">"yellow"</strong>
      " if there’s no slot left for it. The pixels to blame "
      "blink. Once nothing is marked, you can export."
    </p>
    <p>
      "To share graphics with a game, lock its palettes and tiles, from a scene that fits or from an "
      "export. They keep their numbers in every export, and scenes are fitted around them."
    </p>
    <p>
      "Tick “Light to dark” to put each palette’s lightest color first and its empty entries last, as "
      "the older Game Boy expects. The tiles’ digits follow, here and in the export. A tile that "
      "palettes share may be copied into a free slot, and the colors may be grouped differently. A "
      "palette is left out of order if the slots are too few, or if a locked color would move."
    </p>
    <p>
      "You can also drop a picture or an earlier export onto the page. On the canvas, the arrow keys "
      "move by a pixel, or by a tile with Shift, and Space paints."
    </p>
    <shortcuts.Sheet commands={commands.all} class="keys"/>
    <footer><button on.click={on.close()}>"Close"</button></footer>
  </Dialog>
}
