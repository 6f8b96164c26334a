// What's being pointed at, which picks out the parts of the page that go with it.
import ../rules/grid { Point }
import ../rules/tileset { Placement }
import ./analysis

pub type Subject = cell(Point) | slot(Size) | palette(Size)

pub var subject: Subject? = none

// How the cell that's pointed at is drawn, if it's fitted.
pub live placement: Placement? = match (@subject, analysis.latest) {
  (some(:cell(cell)), some(report)) => report.fit.placement_at(cell)
  else => none
}

pub live slot: Size? = if @subject is some(:slot(number)) { number } else { @placement?.slot }

pub live palette: Size? = if @subject is some(:palette(number)) {
  number
} else {
  @placement?.palette
}

// The cells that use the palette that's pointed at, or else that share its tile.
pub live linked_cells: List<Point> = match (@subject, analysis.latest) {
  (some(:palette(number)), some(report)) => report.fit.cells_in_palette(number)
  (_, some(report)) => report.tiles.first_where(use => use.slot == @slot)?.cells else []
  else => []
}

pub fn point_at(next: Subject) { @subject = next }

pub fn look_away() { @subject = none }
