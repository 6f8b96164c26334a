// One use of a tool, from the press to the release. It's painted on a copy of the scene.
import ./colors { Color, Picture }
import ./drawing { Brush }
import ./grid { Point }
import ./repaint { Repaint }

pub type Action = pencil(Brush) | line(Brush) | box(Color) | fill(Color) | stamp(Picture)

pub type Stroke {
  action: Action,
  start: Point,
  last: Point,
  pub readonly before: Picture,
  pub readonly picture: Picture,
}

pub fn Stroke.new(scene: Picture, action: Action, start: Point) -> Stroke {
  var stroke = Stroke { action, start, last: start, before: scene, picture: scene }
  if action is :fill(color) { drawing.flood(edit stroke.picture, start, color) }
  stroke.move_to(start)
  stroke
}

pub fn Stroke.move_to(edit self, point: Point) {
  match @action {
    :pencil(brush) => drawing.line(edit @picture, @last, point, brush)
    :line(brush) => {
      @picture = @before
      drawing.line(edit @picture, @start, point, brush)
    }
    :box(color) => {
      @picture = @before
      drawing.box(edit @picture, @start, point, color)
    }
    :fill(_) => {}
    :stamp(tile) => stamp(edit @picture, @last, point, tile)
  }

  @last = point
}

pub fn Stroke.finish(self) -> Repaint { Repaint(@before, @picture) }

// Puts the tile in every cell on the way from one pixel to another.
fn stamp(edit picture: Picture, from: Point, to: Point, tile: Picture) {
  for point in drawing.points_between(from, to) {
    if not picture.has(point.x, point.y) { continue }
    picture.paste(tile, point.x - point.x % tile.width, point.y - point.y % tile.height)
  }
}
