import ../rules/sketches { budget, sketch }

fn purposes_served(before: [Str], after: [Str], limits: Limits) -> List<Purpose> {
  (now, then) = (Report(sketch(before), limits), Report(sketch(after), limits))
  Purpose.all.filter(purpose => between(now, then, purpose) is not none)
}

test "a repaint is offered only for the purposes that it serves" {
  same = ["aabb aabb", "aabb aabb", "aabb aabb", "aabb aabb"]
  chipped = ["aabb aabb", "aabb abbb", "aabb aabb", "aabb aabb"]
  stained = ["aabb aabb", "aabb azbb", "aabb aabb", "aabb aabb"]
  expect purposes_served(chipped, same, budget(1, 2, 2)) == [:free_slot]
  expect purposes_served(chipped, same, budget(1, 2, 1)) == [:free_slot, :mend_all]
  expect purposes_served(stained, same, budget(1, 2, 2)) == [:mend_colors, :mend_all]
  expect purposes_served(same, same, budget(1, 2, 2)).is_empty()

  // The stained cell needs no slot, but only because it can't be drawn at all.
  expect purposes_served(chipped, stained, budget(1, 2, 2)).is_empty()
}
