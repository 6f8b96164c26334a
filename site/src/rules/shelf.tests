import ./sketches { budget, sketch }

test "the shelf has the last three scenes, and none of them twice" {
  var shelf = Shelf {}
  for row in ["a", "b", "c", "d", "c"] {
    shelf.add(Project { scene: sketch([row]), limits: budget(1, 2, 3) })
  }

  expect shelf.projects.map(it => it.scene) == ["c", "d", "b"].map(row => sketch([row]))
}
