import test_tabs { BrowserTab, css }
import ../driving {
  choose, color_at, download_export, drop, enter, load_locks, make_everything_fit, offers,
  open_example, open_mended_example, paint, press_button, saved_scene, settle, sprite_png, verdict,
}
import ../rules/games { game_text, lines_of, rise_text, scene_in, scene_text, without_tiles }

with test_tabs

const nothing = "Nothing is locked"
const whole_game = "2 palettes and 2 tiles locked"

fn status(tab: BrowserTab) -> Text { tab.texts(css(".locks h2 small")).join("") }

fn limits(tab: BrowserTab) -> Text {
  fields = ["Tile width", "Tile height", "Palettes", "Colors each", "Tile slots"]
  fields.map(field => tab.value(field)).join(" ")
}

fn open_locked(scene: Str, game: Str) -> BrowserTab {
  tab = open_example()
  drop(tab, "scene.txt", "text/plain", scene)
  load_locks(tab, game)
  tab
}

test "the locked example keeps its numbers through a stroke, a resize and a reload" {
  set_time_limit(180s)
  tab = open_example()
  expect ["Lock palettes", "Lock palettes and tiles", "Unlock"].all(label => tab.is_disabled(label))
  make_everything_fit(tab)
  enter(tab, "Tile slots", "64")
  first = download_export(tab)
  press_button(tab, "Lock palettes and tiles")
  tab.type("Paint color", "#fff1c9")
  paint(tab, [(3, 3)])
  for step in ["paint", "resize", "reload"] {
    if step == "resize" {
      choose(tab, "Resize…")
      enter(tab, "Width", "80")
    } else if step == "reload" {
      tab.reload()
      settle()
    }

    expect verdict(tab) == "The scene fits, 42 of 64 slots, 22 free"
    expect status(tab) == "8 palettes and 41 tiles locked"
    expect tab.texts(css(".slot-counts")) == ["Slots: 41 locked, 1 new, 22 free"]
    text = download_export(tab)
    expect lines_of("palette", text) == lines_of("palette", first)
    expect lines_of("tile", text)[..41] == lines_of("tile", first)
    expect lines_of("map", text)[0].starts_with("map 41:") and scene_in(text) == saved_scene(tab)
  }
}

test "locking, locking again and unlocking are each one step for Undo" {
  set_time_limit(120s)
  tab = open_mended_example()
  steps = [
    ("Lock palettes and tiles", "8 palettes and 41 tiles locked"),
    ("Lock palettes", "8 palettes locked"),
    ("Unlock", nothing),
    ("Undo", "8 palettes locked"),
    ("Undo", "8 palettes and 41 tiles locked"),
    ("Undo", nothing),
  ]

  for (button, expected) in steps {
    press_button(tab, button)
    expect status(tab) == expected and verdict(tab) == "The scene fits, 41 of 41 slots, 0 free"
  }
}

test "loading locks sets the limits and changes no pixel, and Undo takes it all back" {
  tab = open_locked(scene_text, game_text)
  expect saved_scene(tab) == scene_in(scene_text) and limits(tab) == "4 4 3 3 3"
  expect verdict(tab) == "The scene fits, 2 of 3 slots, 1 free" and status(tab) == whole_game
  text = download_export(tab)
  expect lines_of("palette", text) == lines_of("palette", game_text)
  expect lines_of("tile", text) == lines_of("tile", game_text)
  expect lines_of("map", text) == ["map 1:0 1:1h"]
  press_button(tab, "Undo")
  expect limits(tab) == "4 4 2 3 2" and status(tab) == nothing
}

test "a recolored tile is marked, and there's no export, once no palette is left for it" {
  recolored = scene_text.replace("#ff0000 #ffffff #000000", "#400000 #800000 #c00000")
  tab = open_locked(recolored, game_text)
  expect verdict(tab) == "The scene fits, 2 of 3 slots, 1 free"
  enter(tab, "Palettes", "2")
  expect tab.texts(css(".reasons li")) == ["1 with colors that no palette has room for"]
  expect tab.attribute(css(".marked.for-color"), "d") == "M0 0h4v4h-4z"
  press_button(tab, "Export")
  expect tab.has_text(css("dialog"), "can’t draw 1 marked tile") and not tab.is_visible("Download")
}

test "a new scene starts in the first locked color, and is repainted as a locked tile" {
  set_time_limit(120s)
  tab = open_locked(scene_text, game_text)
  enter(tab, "Tile slots", "2")
  choose(tab, "New…")
  enter(tab, "Width", "4")
  expect saved_scene(tab).items == List.filled(16, 0) and status(tab) == whole_game

  for (tool, color, path) in [
    ("Fill", "#ffffff", [(0, 0)].list()),
    ("Pencil", "#000000", [(2, 1), (1, 1), (1, 2)].list()),
  ] {
    tab.type("Paint color", color)
    tab.click(tool)
    paint(tab, path)
  }

  expect verdict(tab) == "1 tile doesn’t fit, 3 of 2 slots, 1 over"
  expect tab.texts(css(".slot-counts")) == ["Slots: 2 locked, 0 new, 0 free"]
  expect tab.attribute(css(".culprits"), "d") == "M2 2h1v1h-1z"
  expect tab.texts(css(".offer.full .words > *"))
    == ["Make everything fit", "1 pixel in 1 tile at 0, 0"]
  make_everything_fit(tab)
  expect lines_of("map", download_export(tab)) == ["map 0:0"]
  expect tab.is_visible("No small repaint was found that frees a slot.")
}

// Its only tile has a digit past its limit on colors.
const stuck_text = """
  palette-fitter 1
  tile-size 4 4
  limits 2 3 1
  palette 0 #000000 #ffffff
  tile 0 0000 0550 0550 0000
  """

test "where the locks let only some of a scene fit, the repaint says so, and then there's none" {
  set_time_limit(120s)
  tab = open_locked(rise_text, stuck_text)
  choose(tab, "Resize…")
  enter(tab, "Width", "9")
  expect verdict(tab).starts_with("3 tiles don’t fit")
  expect offers(tab) == ["Make more of it fit: 33 pixels in 3 tiles"]
  press_button(tab, css(".offer.full > button"))
  expect tab.texts(css(".decision dd"))[1] == "3 → 2"
  press_button(tab, "Apply")
  expect tab.is_visible(
    "No repaint was found that helps. Try painting over the blinking pixels, or raising a limit."
  )
}

test "limits that couldn't hold the locks are refused with the reason, and change nothing" {
  set_time_limit(120s)
  tab = open_locked(scene_text, game_text)
  saved = tab.stored(:local, "project")
  for (field, text, reason) in [
    ("Palettes", "1", "2 palettes are locked."),
    ("Colors each", "2", "The locked palettes take 3 colors each."),
    ("Tile slots", "1", "2 tiles are locked."),
    ("Tile width", "8", "The locked tiles are 4 by 4."),
    ("Console", "Game Boy Color", "The locked tiles are 4 by 4."),
  ] {
    if field == "Console" { tab.type(field, text) } else { enter(tab, field, text) }
    settle()
    expect tab.screen().contains("The limits weren’t changed. {reason}")
    expect limits(tab) == "4 4 3 3 3" and tab.value("Console") == ""
    expect tab.stored(:local, "project") == saved
  }
}

test "a file that can't be locked is explained, and changes nothing" {
  set_time_limit(120s)
  tab = open_locked(scene_text, game_text)
  saved = tab.stored(:local, "project")
  too_much = "It has more palettes, colors or tiles than its own limits allow."
  (text, reason) = each(
    (game_text.replace("3 3 3", "3 3 1"), too_much),
    (game_text.replace("3 3 3", "3 2 3"), too_much),
    (game_text.replace("3 3 3", "1 3 3"), too_much),
    (game_text.replace("palette ", "// "), "It has no palette."),
    (game_text.replace("1001 1001", "1001"), "Line 6 should have tile 0."),
  )

  load_locks(tab, text)
  expect tab.is_visible("game.txt wasn’t locked. {reason}")
    and tab.stored(:local, "project") == saved
}

test "opening an export or the example unlocks and says so, and Undo brings the locks back" {
  set_time_limit(120s)
  tab = open_locked(scene_text, game_text)
  drop(tab, "scene.txt", "text/plain", scene_text)
  expect tab.is_visible("Opened scene.txt. Everything is unlocked. Undo brings back what you had.")
  expect status(tab) == nothing
  press_button(tab, "Undo")
  expect status(tab) == whole_game

  choose(tab, "Open the example")
  expect tab.screen().contains("Opened the example. Everything is unlocked.")
  expect status(tab) == nothing
  tab.reload()
  settle()
  choose(tab, "Bring back earlier scene 1")
  expect status(tab) == whole_game and saved_scene(tab) == scene_in(scene_text)
}

test "with only palettes locked, the tile size can change, but not the room for their colors" {
  set_time_limit(120s)
  tab = open_locked(scene_text, without_tiles(game_text))
  expect status(tab) == "2 palettes locked" and verdict(tab).starts_with("The scene fits")
  expect tab.has_text(css(".slot-counts"), "Slots: 0 locked") and tab.count(css(".tile .lock")) == 0
  text = download_export(tab)
  expect lines_of("tile", text).size <= 2
  expect lines_of("palette", text)[..2] == lines_of("palette", game_text)
  enter(tab, "Tile width", "8")
  expect limits(tab) == "8 4 3 3 3"
  tab.type("Console", "Game Boy Color")
  enter(tab, "Colors each", "2")
  expect limits(tab) == "8 8 8 4 512" and status(tab) == "2 palettes locked"
}

test "locks last through opening a picture, and a resize adds the first locked color" {
  set_time_limit(120s)
  tab = open_locked(scene_text, game_text.replace("0 #000000", "0 -"))
  drop(tab, "sprite.png", "image/png", sprite_png)
  choose(tab, "Resize…")
  enter(tab, "Width", "3")
  expect saved_scene(tab).items == [0x123456, 0, 0xffffff] and status(tab) == whole_game
}

test "a change of locks ends a preview" {
  set_time_limit(120s)
  tab = open_mended_example()
  for button in ["Lock palettes", "Unlock"] {
    press_button(tab, css(".offer:first-child > button"))
    expect tab.is_visible("Apply")
    tab.click(button)
    expect not tab.is_visible("Apply")
    settle()
    expect not tab.is_visible("Apply")
  }
}

test "work that was saved before there were locks opens unlocked" {
  tab = open_locked(scene_text, game_text)
  scene = `"scene":{"width":1,"height":1,"items":[255]}`
  saved = `"limits":{"tile_width":4,"tile_height":5,"palettes":1,"colors":2,"slots":3}`
  tab.store(:local, "project", "\{{scene},{saved}}")
  tab.store(:local, "replaced", "\{\"projects\":[\{{scene},{saved}}]}")
  tab.reload()
  settle()
  expect status(tab) == nothing and limits(tab) == "4 5 1 2 3" and color_at(tab, 0, 0) == 255
  tab.click("Scene")
  expect tab.count(css(".earlier-scene")) == 1
}
