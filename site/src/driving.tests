// Steps and questions that the page tests share.
import json
import test_tabs { BrowserTab, css, open_tab, wait }
import ./rules/colors { Picture }
import ./rules/project { Project }

pub const scene = css("#scene")

// The example's night sky, and the color that the pencil starts with.
pub const night = 0x1b1740
pub const gold = 0xffd27a

pub const example_verdict = "6 tiles don’t fit, 44 of 41 slots, 3 over"

// Two pixels, of which the second is a transparent red.
pub const sprite_png: [u8] = embed "state/samples/sprite.png"

// Opens the page, and waits for the example to be fitted.
pub fn open_example() -> BrowserTab {
  tab = open_tab("/")
  settle()
  tab
}

pub fn settle() { wait(200ms) }

pub fn enter(tab: BrowserTab, field: Str, text: Str) {
  tab.type(field, text)
  tab.press("enter")
  settle()
}

pub fn press_button(tab: BrowserTab, label: Str) {
  tab.click(label)
  settle()
}

pub fn verdict(tab: BrowserTab) -> Text {
  (tab.texts(css(".verdict h2")) + tab.texts(css(".slot-meter span"))).join(", ")
}

// Where the middle of one of the scene's pixels is on the canvas.
pub fn spot(tab: BrowserTab, x: Int, y: Int) -> (F64, F64) {
  columns = (tab.attribute(scene, "width") else "").to_float() else panic("a canvas has a width")
  scale = tab.bounding_box(scene).width / columns
  ((F64(x) + 0.5) * scale, (F64(y) + 0.5) * scale)
}

pub fn point_at(tab: BrowserTab, x: Int, y: Int) {
  (left, top) = spot(tab, x, y)
  tab.point_at(scene, left, top)
}

// Presses on the first pixel, drags through the rest and lets go.
pub fn paint(tab: BrowserTab, path: [(Int, Int)]) {
  point_at(tab, path[0].0, path[0].1)
  tab.pointer_down()
  for (x, y) in path[1..] { point_at(tab, x, y) }
  tab.pointer_up()
  settle()
}

pub fn color_at(tab: BrowserTab, x: Int, y: Int) -> Int {
  (left, top) = spot(tab, x, y)
  seen = tab.color_at(scene, left, top)
  seen.r << 16 | seen.g << 8 | seen.b
}

pub fn drop(tab: BrowserTab, name: Str, content_type: Str, bytes: [u8]) {
  tab.add_file(name, content_type, bytes)
  tab.drop_files(css(".studio"), [name])
  settle()
}

pub fn choose(tab: BrowserTab, item: Str) {
  tab.click("Scene")
  press_button(tab, item)
}

// Each repaint that's on offer, as its title and then how much it changes.
pub fn offers(tab: BrowserTab) -> List<Text> {
  tab.texts(css(".offer .words > *")).chunks(2).list().map(words => words.join(": "))
}

pub fn make_everything_fit(tab: BrowserTab) {
  press_button(tab, css(".offer.full > button"))
  press_button(tab, "Apply")
}

pub fn open_mended_example() -> BrowserTab {
  tab = open_example()
  make_everything_fit(tab)
  tab
}

pub fn saved_project(tab: BrowserTab) -> Project {
  json.decode<Project>(tab.stored(:local, "project") else panic("nothing is saved"))
}

pub fn saved_scene(tab: BrowserTab) -> Picture { saved_project(tab).scene }

pub fn download_export(tab: BrowserTab) -> Text {
  press_button(tab, "Export")
  press_button(tab, "Download")
  press_button(tab, css("dialog footer button", text: "Close"))
  tab.downloads().last()?.text() else panic("nothing was downloaded")
}

pub fn load_locks(tab: BrowserTab, text: Str) {
  tab.add_file("game.txt", "text/plain", text)
  tab.type(css(".locks input[type=file]"), "game.txt")
  settle()
}
