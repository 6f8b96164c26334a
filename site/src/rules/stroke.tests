import ./sketches { sketch }

const ink = Color('x')

fn blank() -> Picture { sketch([".....", ".....", ".....", "....."]) }

fn drawn(scene: Picture, action: Action, path: [(Int, Int)]) -> Picture {
  var stroke = Stroke(scene, action, Point { x: path[0].0, y: path[0].1 })
  for (x, y) in path[1..] { stroke.move_to(Point { x, y }) }
  stroke.finish().after
}

test "a pencil leaves no gaps when it moves fast, and can leave the scene and come back" {
  expect drawn(blank(), :pencil(Brush { color: ink, size: 1 }), [(0, 0), (9, 0), (9, 3), (3, 3)])
    == sketch(["xxxxx", ".....", ".....", "...xx"])
}

test "a wide brush is centered, and hangs over the edge" {
  expect drawn(blank(), :pencil(Brush { color: ink, size: 3 }), [(4, 1)])
    == sketch(["...xx", "...xx", "...xx", "....."])
}

test "a line and a box keep only where they end" {
  expect drawn(blank(), :line(Brush { color: ink, size: 1 }), [(0, 3), (4, 3), (3, 0)])
    == sketch(["...x.", "..x..", ".x...", "x...."])
  expect drawn(blank(), :box(ink), [(2, 2), (4, 3), (-5, 1)])
    == sketch([".....", "xxx..", "xxx..", "....."])
}

test "a fill stops at a diagonal, and filling with the same color ends" {
  walled = sketch(["..o..", ".o...", "o....", "....."])
  expect drawn(walled, :fill(ink), [(0, 0), (4, 3)]) == sketch(["xxo..", "xo...", "o....", "....."])
  expect drawn(walled, :fill(Color('.')), [(0, 0)]) == walled
}

test "a stamp snaps to the cells that it's dragged through" {
  expect drawn(blank(), :stamp(sketch(["ab", "cd"])), [(3, 3), (9, 3)])
    == sketch([".....", ".....", "..aba", "..cdc"])
}

test "a run of points has no gaps, and reaches both ends" (a: (i8, i8), b: (i8, i8)) {
  (from, to) = (Point { x: a.0, y: a.1 }, Point { x: b.0, y: b.1 })
  points = drawing.points_between(from, to)
  expect points.first() == from and points.last() == to
  for i in 1..points.size {
    expect max((points[i].x - points[i - 1].x).abs(), (points[i].y - points[i - 1].y).abs()) == 1
  }
}
