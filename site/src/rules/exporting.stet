// The one way that a scene leaves the page as text.
import ./fit { Fit }
import ./format
import ./reading
import ./writing

// Gives none if any cell is unfitted. The text is read back before anyone gets it.
pub fn text_of(fit: Fit) -> Text? {
  claim (result is none) == fit.cells.items.any(cell => cell is none)
  claim if result is some(text) {
    reading.read_sheet(text) returns sheet
      and sheet.limits == fit.limits
      and sheet.rebuild() == fit.scene
      and format.keeps_limits(sheet)
      and format.shows(sheet, fit.scene)
  }

  sheet = try fit.sheet()
  text = writing.write(sheet)
  read_back = reading.read_sheet(text) catch _ { panic("an export can be read") }
  if read_back != sheet { panic("an export reads back the same") }
  text
}
