import ./limits { SlotCount }
import ./sketches { budget, sketch }

fn project(row: Str, slots: SlotCount) -> Project {
  Project { scene: sketch([row]), limits: budget(1, 2, slots) }
}

test "the last three scenes are kept, and none of them twice" {
  var earlier = EarlierScenes {}
  for row in ["a", "b", "c", "d", "c"] { earlier.add(project(row, 3)) }
  expect earlier.projects.map(it => it.scene) == ["c", "d", "b"].map(row => sketch([row]))
}

test "the same pixels with other limits give way to a scene that's added, but not in an exchange" {
  (tight, roomy, other) = (project("a", 1), project("a", 9), project("b", 1))
  var added = EarlierScenes { projects: [other, tight] }
  var exchanged = EarlierScenes { projects: [other, tight] }
  added.add(roomy)
  exchanged.exchange(other, roomy)
  expect added.projects == [roomy, other] and exchanged.projects == [roomy, tight]
}
