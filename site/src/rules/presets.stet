// Starting points for the limits. Real consoles have more rules, and games keep slots for other
// uses.
import ./limits { ColorCount, Limits, PaletteCount, SlotCount }

// Where a palette's first entry is transparent, it isn't counted.
pub table Preset | label: Str             | palettes: PaletteCount | colors: ColorCount | slots: SlotCount {
  game_boy_color | "Game Boy Color"       | 8                      | 4                  | 512
  neo_geo_pocket | "Neo Geo Pocket Color" | 16                     | 3                  | 512
  master_system  | "Master System"        | 2                      | 16                 | 448
  mega_drive     | "Mega Drive"           | 4                      | 15                 | 1024
  super_nes      | "Super NES"            | 8                      | 15                 | 1024
}

pub fn Preset.limits(self) -> Limits {
  Limits { tile_width: 8, tile_height: 8, palettes: @palettes, colors: @colors, slots: @slots }
}
