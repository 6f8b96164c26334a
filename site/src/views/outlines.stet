// SVG paths for what's drawn over the scene. Their units are the scene's pixels.
import ../rules/grid { Point }
import ../rules/limits { Limits }

pub fn pixels(points: [Point]) -> Text { points.map(point => box(point, 1, 1)).join("") }

pub fn cells(points: [Point], limits: Limits) -> Text {
  points.map(cell => box(limits.corner_of(cell), limits.tile_width, limits.tile_height)).join("")
}

// The lines between the cells.
pub fn grid_lines(width: Int, height: Int, limits: Limits) -> Text {
  var path = ""
  for column in 1..width.ceil_div(limits.tile_width) {
    path.add("M{column * limits.tile_width} 0v{height}")
  }

  for row in 1..height.ceil_div(limits.tile_height) {
    path.add("M0 {row * limits.tile_height}h{width}")
  }

  path
}

pub fn box(corner: Point, width: Int, height: Int) -> Text {
  "M{corner.x} {corner.y}h{width}v{height}h-{width}z"
}
