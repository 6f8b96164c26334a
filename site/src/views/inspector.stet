// A line that says how the cell under the cursor is drawn, or why it can't be.
import ../rules/grid { Flip, Point }
import ../rules/limits { Limits }
import ../rules/tileset { Placement }
import ../search/flaws { Flaw }
import ../search/report { Report }
import ../state/advice
import ../state/analysis
import ../state/painting
import ../state/tools

pub view Inspector() {
  <p class="inspector">
    if advice.previewed is some(suggestion) {
      <span class="previewing">
        "Previewing {suggestion.repaint.pixel_count().with_noun("changed pixel", "changed pixels")}. "
        "Nothing is painted until you apply it."
      </span>
    } else if painting.cursor is some(pixel) {
      <code>"{pixel.x}, {pixel.y}"</code>
      if analysis.latest is some(report) {
        <CellNote report={report} cell={report.fit.limits.cell_of(pixel)}/>
      }
    } else {
      <span>{tools.tool.hint}</span>
    }
  </p>
}

view CellNote(report: Report, cell: Point) {
  if report.flaw_at(cell) is some(flaw) {
    <span class={if flaw.problem.is_about_color() { "flaw for-color" } else { "flaw for-slot" }}>
      {explain(flaw, report.fit.limits)}
    </span>
  } else if report.fit.placement_at(cell) is some(placement) {
    <span>{describe(placement, report.tiles[placement.slot].cells.size)}</span>
  }
}

fn explain(flaw: Flaw, limits: Limits) -> Text {
  pixels = flaw.culprits.size.with_noun("pixel is", "pixels are")
  match flaw.problem {
    :too_many_colors(count) => "This tile has {count} colors, and a palette holds only {limits.colors} colors. {pixels} to blame."
    :no_palette => "No palette has room for this tile’s colors. {pixels} to blame."
    :no_slot => "No slot is left for this tile. {pixels} different from the nearest one."
  }
}

fn describe(placement: Placement, use_count: Int) -> Text {
  "Tile {placement.slot} in palette {placement.palette}{flip_words(placement.flip)}. It’s used {use_count.with_noun("time", "times")}."
}

table flip_words(flip: Flip) -> Str {
  :unflipped => ""
  :across    => ", flipped across"
  :down      => ", flipped down"
  :both      => ", flipped both ways"
}
