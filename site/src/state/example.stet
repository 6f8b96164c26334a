// The scene that a first visit opens with.
import ../rules/limits { Limits }
import ../rules/project { Project }
import ../rules/reading

// It's stored as an export with roomy limits.
const castle_text: Str = embed "castle.txt"

// These limits are a little too tight for it, so that there's something to mend.
const castle_limits = Limits { tile_width: 8, tile_height: 8, palettes: 8, colors: 4, slots: 41 }

pub fn castle() -> Project {
  sheet = reading.read_sheet(castle_text) catch _ { panic("the example can be read") }
  scene = sheet.rebuild() else panic("the example keeps its own limits")
  Project { scene, limits: castle_limits }
}
