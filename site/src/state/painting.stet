// The stroke that's being painted. It reaches the project only when it's finished.
import ../rules/grid { Point }
import ../rules/stroke { Stroke }
import ./advice
import ./focus
import ./tools
import ./work

var stroke: Stroke? = none

// The pixel that the pointer or the keyboard is on.
pub var cursor: Point? = none

pub live is_painting = @stroke is not none

// If the scene changes under a stroke, as by Undo, the stroke will be refused, so it isn't shown.
pub live scene = match @stroke {
  some(current) if current.before == work.project.scene => current.picture
  else => work.project.scene
}

pub fn press(pixel: Point) {
  if @stroke is not none { return }

  // What's on show during a preview isn't the scene, so a press only closes that.
  if advice.previewed is not none {
    advice.dismiss()
  } else if tools.action is some(action) {
    @stroke = Stroke(work.project.scene, action, pixel)
  } else if tools.tool is not :pan {
    tools.pick_up(pixel)
  }
}

pub fn move_to(pixel: Point) {
  if edit @stroke is some(current) { current.move_to(pixel) }
  if work.project.scene.has(pixel.x, pixel.y) {
    @cursor = pixel
    focus.point_at(:cell(work.project.limits.cell_of(pixel)))
  } else {
    leave()
  }
}

pub fn release() {
  claim before work.apply(repaint) {
    (old @stroke) is some(painted) and repaint.after == painted.picture
  }

  finished = @stroke.take() else return
  _ = work.apply(finished.finish())
}

pub fn cancel() { @stroke = none }

pub fn leave() {
  @cursor = none
  focus.look_away()
}
