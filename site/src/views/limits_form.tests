import test_tabs
import ../driving { enter, example_verdict, open_example, press_button, settle, verdict }

with test_tabs

test "more slots leave only the color problems, and Undo and Redo take that back and forth" {
  set_time_limit(120s)
  tab = open_example()
  enter(tab, "Tile slots", "50")
  expect verdict(tab) == "3 tiles don’t fit, 44 of 50 slots, 6 free"
  press_button(tab, "Undo")
  expect tab.value("Tile slots") == "41" and tab.is_disabled("Undo")
  expect verdict(tab) == example_verdict
  press_button(tab, "Redo")
  expect verdict(tab) == "3 tiles don’t fit, 44 of 50 slots, 6 free"
}

test "a console fills in the limits, and changing one makes it custom again" {
  tab = open_example()
  tab.type("Console", "Master System")
  settle()
  expect ["Palettes", "Colors each", "Tile slots"].map(field => tab.value(field))
    == ["2", "16", "448"]
  expect verdict(tab).starts_with("The scene fits")
  enter(tab, "Palettes", "1")
  expect tab.value("Console") == "" and not verdict(tab).starts_with("The scene fits")
}

test "a limit that makes no sense changes nothing" {
  tab = open_example()
  for (field, text) in [
    ("Tile width", "0"), ("Palettes", "17"), ("Colors each", ""), ("Tile slots", "2.5"),
  ] {
    enter(tab, field, text)
  }

  expect tab.is_disabled("Undo") and verdict(tab) == example_verdict
}

test "a tile size that doesn't divide the scene is explained" {
  set_time_limit(120s)
  note = "The last tiles hang over the scene’s edge. Only the pixels inside it count."
  tab = open_example()
  enter(tab, "Tile height", "12")
  expect not tab.is_visible(note)
  enter(tab, "Tile width", "12")
  expect tab.is_visible(note)
}
