// The marks that the painting tools make. Any of them may run off the picture.
import ./colors { Color, Picture }
import ./grid { Point }

pub data Brush { color: Color, size: Int }

// The top left pixel that a brush covers when it's held at `point`.
pub fn Brush.corner(self, point: Point) -> Point {
  Point { x: point.x - (@size - 1) / 2, y: point.y - (@size - 1) / 2 }
}

pub fn line(edit picture: Picture, from: Point, to: Point, brush: Brush) {
  for point in points_between(from, to) {
    corner = brush.corner(point)
    box(
      edit picture,
      corner,
      Point { x: corner.x + brush.size - 1, y: corner.y + brush.size - 1 },
      brush.color,
    )
  }
}

// A straight run with no gaps, which includes both ends.
pub fn points_between(from: Point, to: Point) -> List<Point> {
  steps = max((to.x - from.x).abs(), (to.y - from.y).abs())
  if steps == 0 { return [from] }
  List.filled_by(steps + 1, step => {
    Point { x: part_way(from.x, to.x, step, steps), y: part_way(from.y, to.y, step, steps) }
  })
}

fn part_way(from: Int, to: Int, step: Int, steps: Int) -> Int {
  from + (2 * (to - from) * step + steps).floor_div(2 * steps)
}

// A solid rectangle, between any two opposite corners.
pub fn box(edit picture: Picture, a: Point, b: Point, color: Color) {
  for y in max(min(a.y, b.y), 0)..min(max(a.y, b.y) + 1, picture.height) {
    for x in max(min(a.x, b.x), 0)..min(max(a.x, b.x) + 1, picture.width) {
      picture.put(x, y, color)
    }
  }
}

// Recolors the patch that `start` is in. It doesn't leak between pixels that meet at a corner.
pub fn flood(edit picture: Picture, start: Point, color: Color) {
  if not picture.has(start.x, start.y) { return }
  replaced = copy picture.at(start.x, start.y)
  if replaced == color { return }
  var waiting: List<Point> = [start]
  while waiting.pop() is some(Point { x, y }) {
    if not picture.has(x, y) or picture.at(x, y) != replaced { continue }
    picture.put(x, y, color)
    for (right, down) in [(1, 0), (-1, 0), (0, 1), (0, -1)] {
      waiting.push(Point { x: x + right, y: y + down })
    }
  }
}
