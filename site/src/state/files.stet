// Opens pictures and exports, loads locks, and saves the scene as a picture.
import browser
import widgets/toasts
import ../rules/colors { Picture }
import ../rules/grid { Grid, Side, max_side }
import ../rules/limits { Limits }
import ../rules/locks { Locks }
import ../rules/project { Project }
import ../rules/reading
import ./example
import ./work

const blank_color = 0x1b1740

// The largest export is well under this.
const most_text_bytes = 5_000_000

data Refusal { reason: Text }

// `transparent_count` includes the pixels that were only partly transparent.
data Opened { project: Project, transparent_count: Int = 0 }

// Each of these is one step for Undo, and what it replaces is kept, so nothing has to be confirmed.
fn replace_with(project: Project, news: Str, how: work.Arrival = :opened) {
  if project == work.project { return }
  unlocks = project.locks.value.is_empty() and not work.locks.is_empty()
  work.open(project, how)
  toasts.show(
    "{news}{if unlocks { " Everything is unlocked." } else { "" }} Undo brings back what you had."
  )
}

pub fn open_castle() { replace_with(example.castle(), "Opened the example.") }

pub fn bring_back(position: Int) {
  project = work.earlier_scenes.get(position) else return
  replace_with(copy project, "Brought back an earlier scene.", how: :brought_back)
}

// Starts a blank scene of this size, with the present one in its top left corner if that's kept.
pub fn start_scene(width: Side, height: Side, keeps_art: Bool) {
  blank = work.locks.first_color() else blank_color
  var scene: Picture = grid.filled_by(width, height, (_, _) => blank)
  if keeps_art { scene.paste(work.project.scene, 0, 0) }
  news = if keeps_art { "Resized the scene." } else { "Started a new scene." }
  replace_with(Project { ..work.project, scene }, news)
}

// There's only one scene, so of several files the rest are left.
pub fn open_first(chosen: [File]) {
  if chosen.first() is some(file) { open(file) }
}

action open(file: File) {
  restart if running

  name = Files.name(file)
  opened = await read(file) catch Refusal(refusal) {
    return toasts.show("{name} wasn’t opened. {refusal.reason}", kind: :error, duration: 10s)
  }

  news = if opened.transparent_count == 0 {
    "Opened {name}."
  } else {
    pixels = opened.transparent_count.with_noun("transparent pixel", "transparent pixels")
    "Opened {name}, and put black behind {pixels}."
  }

  replace_with(opened.project, news)
}

fn read(file: File) -> Opened fails Refusal {
  if Files.content_type(file).starts_with("image/") { return await read_picture(file) }
  Opened { project: await read_export(file) }
}

// It's none if the file isn't text, or is too large to be an export.
fn read_text(file: File) -> Text? {
  if Files.size(file) > most_text_bytes { none } else { await Files.read_text(file) }
}

fn read_export(file: File) -> Project fails Refusal {
  text = await read_text(file) else fail Refusal { reason: "It isn’t a picture or an export." }
  sheet = reading.read_sheet(text) catch problem { fail Refusal { reason: problem.explanation() } }
  scene = sheet.rebuild() else fail Refusal {
    reason: "It breaks its own limits, or uses a tile, a palette or a color that it doesn’t have.",
  }

  Project { scene, limits: sheet.limits }
}

fn read_picture(file: File) -> Opened fails Refusal {
  // A color profile would shift the colors away from the numbers that the artist chose.
  bitmap = await window.create_image_bitmap(file, color_space_conversion: :none_value) catch _ {
    fail Refusal { reason: "This browser can’t read that picture." }
  }

  (some(width), some(height)) = (Side.of(bitmap.width), Side.of(bitmap.height)) else fail Refusal {
    reason: "It’s {bitmap.width} by {bitmap.height}, and a scene can be up to {max_side} pixels a side.",
  }

  pen = OffscreenCanvas(width, height).get_context("2d") else panic("a new canvas has a 2D context")
  pen.draw_image(bitmap, 0, 0)
  rgba = pen.get_image_data(0, 0, width, height).data.list()
  transparent_count = rgba.chunks(4).list().count(pixel => pixel[3] < 0xff)

  // The black shows through wherever the picture is transparent.
  pen.fill_rect(0, 0, width, height)
  pen.draw_image(bitmap, 0, 0)
  scene = colors.from_rgba(width, height, pen.get_image_data(0, 0, width, height).data.list())
  Opened { project: Project { ..work.project, scene }, transparent_count }
}

pub action load_locks(file: File) {
  restart if running

  name = Files.name(file)
  (found, limits) = await read_locks(file) catch Refusal(refusal) {
    return toasts.show("{name} wasn’t locked. {refusal.reason}", kind: :error, duration: 10s)
  }

  work.set_locks(found, limits)
  toasts.show("Locked {found.summary()} from {name}.")
}

fn read_locks(file: File) -> (Locks, Limits) fails Refusal {
  text = await read_text(file) else fail Refusal { reason: "It isn’t an export." }
  (tileset, limits) = reading.read_tileset(text) catch problem {
    fail Refusal { reason: problem.explanation() }
  }

  if tileset.palettes.is_empty() { fail Refusal { reason: "It has no palette." } }
  if not tileset.obeys(limits) {
    fail Refusal { reason: "It has more palettes, colors or tiles than its own limits allow." }
  }

  (locks.of(tileset, limits), limits)
}

pub action save_picture() {
  skip if running

  scene = work.project.scene
  canvas = OffscreenCanvas(scene.width, scene.height)
  pen = canvas.get_context("2d") else panic("a new canvas has a 2D context")
  pen.put_image_data(
    ImageData(Uint8ClampedArray(colors.to_rgba(scene)), scene.width, scene.height),
    0,
    0,
  )
  png = await canvas.convert_to_blob(type: "image/png")
  Files.download(Files.from_bytes("scene.png", "image/png", (await png.array_buffer()).list()))
}
