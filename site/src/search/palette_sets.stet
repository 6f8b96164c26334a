// Sets of palettes, with a bit for each palette's number.

// There are at most 16 palettes, and a lineup counts its ruler as one more.
pub type PaletteSet = u32

pub fn only(number: Int) -> PaletteSet { PaletteSet(1) << number }
