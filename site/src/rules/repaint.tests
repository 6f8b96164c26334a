import ./sketches { sketch }

test "a repaint counts its pixels, and can't be applied twice or over newer work" {
  repaint = Repaint(sketch(["abc", "abc"]), sketch(["aac", "abb"]))
  expect repaint.changed == [1, 5] and repaint.pixel_count() == 2

  var scene = sketch(["abc", "abc"]), newer = sketch(["zbc", "abc"])
  expect repaint.apply(edit scene) and scene == sketch(["aac", "abb"])
  expect not repaint.apply(edit scene)
  expect not repaint.apply(edit newer) and newer == sketch(["zbc", "abc"])
}
