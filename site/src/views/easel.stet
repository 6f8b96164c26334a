// Turns the pointer and the keys into strokes on whatever is drawn inside it.
import ../rules/grid { Point }
import ../state/painting
import ../state/tools
import ../state/work

const main_button = 0
const right_button = 2

pub view Easel(children: view()) {
  // The pointer that's painting. Any other, such as a resting palm, is ignored until it lifts.
  var painter: Int? = none

  fn press(event: PointerEvent) {
    // The frame around the easel pans with whatever gets through to it.
    if tools.tool is :pan { return }
    event.stop_propagation()
    if @painter is not none { return }
    if event.button == right_button or event.alt {
      tools.pick_up(pixel_under(event))
    } else if event.button == main_button {
      @painter = event.id
      painting.press(pixel_under(event))
    }
  }

  fn lift(event: PointerEvent, is_canceled: Bool) {
    if @painter != event.id { return }
    @painter = none
    if is_canceled { painting.cancel() } else { painting.release() }
  }

  <div
    class="easel"
    class.panning={tools.tool is :pan}
    style.--aspect={F64(work.project.scene.width) / F64(work.project.scene.height)}
    role="application"
    aria-label="Canvas. The arrow keys move, and Space paints."
    tabindex="0"
    on.pointerdown={press(event)}
    on.pointermove={
      if (@painter else event.id) == event.id { painting.move_to(pixel_under(event)) }
    }
    on.pointerup={lift(event, false)}
    on.pointercancel={lift(event, true)}
    on.pointerleave={painting.leave()}
    on.contextmenu.prevent={}
    on.keydown={press_key(event)}
    on.keyup={if event.key == " " and @painter is none { painting.release() }}
    on.blur={painting.release()}
  >
    children()
  </div>
}

fn pixel_under(event: PointerEvent) -> Point {
  scene = work.project.scene
  Point {
    x: scaled(event.x / event.width, scene.width),
    y: scaled(event.y / event.height, scene.height),
  }
}

// A drag may go well outside the scene, and the bounds only keep its line short.
fn scaled(fraction: F64, side: Int) -> Int {
  (fraction * F64(side)).floor().to_int_clamped(-2000, 2000)
}

fn press_key(event: KeyEvent) {
  if event.ctrl or event.meta or event.alt or tools.tool is :pan { return }
  match event.key {
    "ArrowLeft" => step(-1, 0, event.shift)
    "ArrowRight" => step(1, 0, event.shift)
    "ArrowUp" => step(0, -1, event.shift)
    "ArrowDown" => step(0, 1, event.shift)
    " " => if not event.repeat and painting.cursor is some(pixel) { painting.press(pixel) }
    "Escape" if painting.is_painting => painting.cancel()
    else => return
  }

  event.prevent_default()
  event.stop_propagation()
}

// The first arrow key only brings up the cursor, in the corner.
fn step(right: Int, down: Int, by_tile: Bool) {
  from = painting.cursor else return painting.move_to(Point { x: 0, y: 0 })
  (scene, limits) = (work.project.scene, work.project.limits)
  painting.move_to(Point {
    x: (from.x + right * if by_tile { limits.tile_width } else { 1 }).clamp(0, scene.width - 1),
    y: (from.y + down * if by_tile { limits.tile_height } else { 1 }).clamp(0, scene.height - 1),
  })
}
