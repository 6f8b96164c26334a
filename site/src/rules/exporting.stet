// The one way that a scene leaves the page as text.
import ./colors { Picture }
import ./fit { Fit }
import ./format
import ./limits { Limits }
import ./locks { Locks }
import ./reading
import ./tileset { Tileset }
import ./writing

// The text keeps the limits and locks, and gives exactly the painted pixels, here and in a game.
pub spec fn is_export_of(text: Str, scene: Picture, limits: Limits, locks: Locks) -> Bool {
  reading.read_sheet(text) returns sheet
    and sheet.limits == limits
    and sheet.rebuild() == scene
    and format.keeps_limits(sheet)
    and format.keeps_locked(sheet.tileset, locks.tileset)
    and format.shows(sheet, scene)
}

pub spec fn lists(text: Str, tileset: Tileset) -> Bool {
  reading.read_sheet(text) returns sheet and sheet.tileset == tileset
}

// Gives none if any cell is unfitted. The text is read back before anyone gets it.
pub fn text_of(fit: Fit) -> Text? {
  claim (result is none) == fit.cells.items.any(cell => cell is none)
  claim if result is some(text) { is_export_of(text, fit.scene, fit.limits, fit.locks) }
  claim if result is some(text) { lists(text, fit.tileset) }

  sheet = try fit.sheet()
  text = writing.write(sheet)
  read_back = reading.read_sheet(text) catch _ { panic("an export can be read") }
  if read_back != sheet { panic("an export reads back the same") }
  text
}
