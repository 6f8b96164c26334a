// Steps and questions that the page tests share.
import test_tabs { BrowserTab, css, open_tab, wait }

pub const scene = css("#scene")

// The example's night sky, and the color that the pencil starts with.
pub const night = 0x1b1740
pub const gold = 0xffd27a

pub const example_verdict = "6 tiles don’t fit, 44 of 41 slots, 3 over"

// Opens the page, and waits for the example to be fitted.
pub fn open_example() -> BrowserTab {
  tab = open_tab("/")
  settle()
  tab
}

pub fn settle() { wait(200ms) }

pub fn enter(tab: BrowserTab, field: Str, text: Str) {
  tab.type(field, text)
  tab.press("enter")
  settle()
}

pub fn press_button(tab: BrowserTab, label: Str) {
  tab.click(label)
  settle()
}

pub fn verdict(tab: BrowserTab) -> Text {
  (tab.texts(css(".verdict h2")) + tab.texts(css(".slot-meter span"))).join(", ")
}

// Where the middle of one of the scene's pixels is on the canvas.
pub fn spot(tab: BrowserTab, x: Int, y: Int) -> (F64, F64) {
  columns = (tab.attribute(scene, "width") else "").to_float() else panic("a canvas has a width")
  scale = tab.bounding_box(scene).width / columns
  ((F64(x) + 0.5) * scale, (F64(y) + 0.5) * scale)
}

pub fn point_at(tab: BrowserTab, x: Int, y: Int) {
  (left, top) = spot(tab, x, y)
  tab.point_at(scene, left, top)
}

// Presses on the first pixel, drags through the rest and lets go.
pub fn paint(tab: BrowserTab, path: [(Int, Int)]) {
  point_at(tab, path[0].0, path[0].1)
  tab.pointer_down()
  for (x, y) in path[1..] { point_at(tab, x, y) }
  tab.pointer_up()
  settle()
}

pub fn color_at(tab: BrowserTab, x: Int, y: Int) -> Int {
  (left, top) = spot(tab, x, y)
  seen = tab.color_at(scene, left, top)
  seen.r << 16 | seen.g << 8 | seen.b
}
