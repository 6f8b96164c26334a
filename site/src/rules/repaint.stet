// A change to a scene that has been worked out, but not made.
import ./colors { Picture }

pub type Repaint {
  pub readonly before: Picture,
  pub readonly after: Picture,

  // The positions of the pixels that change.
  pub readonly changed: List<Int>,
}
  claim @after.width == @before.width and @after.height == @before.height
  claim @changed == changed_positions(@before, @after)

spec fn changed_positions(a: Picture, b: Picture) -> [Int] {
  range_list(0, a.items.size).filter(i => a.items.get(i) != b.items.get(i))
}

pub fn Repaint.new(take before: Picture, take after: Picture) -> Repaint {
  require after.width == before.width and after.height == before.height
  claim result.before == before and result.after == after
  claim (result.pixel_count() == 0) == (before == after)

  changed = colors.differences(before, after)
  Repaint { before, after, changed }
}

pub fn Repaint.pixel_count(self) -> Int { @changed.size }

// A repaint is refused if the scene has changed since it was worked out, since its preview and its
// count would be wrong, and it would undo that work.
pub fn Repaint.apply(self, edit scene: Picture) -> Bool {
  claim result == (old scene == @before)
  claim scene == if result { @after } else { old scene }

  // It never changes more pixels than it said, or fewer.
  claim changed_positions(old scene, scene).size == if result { @pixel_count() } else { 0 }

  if scene != @before { return false }
  scene = @after
  true
}
