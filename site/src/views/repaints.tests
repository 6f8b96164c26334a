import test_tabs { BrowserTab, becomes_true, css, wait }
import ../driving {
  color_at, enter, example_verdict, offers, open_example, open_mended_example, paint, press_button,
  saved_scene, settle, verdict,
}
import ../rules/colors { Color }
import ../state/example

with test_tabs

// The boat's pennant, which no palette has room for.
const pennant = 0xf2766b

fn choose(tab: BrowserTab, position: Int) {
  press_button(tab, css(".offer:nth-child({position + 1}) > button"))
}

test "the example's blemishes are offered, each with the pixels that it takes" {
  tab = open_example()

  // The six blemishes have 15 pixels. The mended sail then needs a slot, which costs a crater of 5.
  expect offers(tab)[..7] == [
    "Make everything fit: 20 pixels in 7 tiles",
    "Mend a tile’s colors: 2 pixels in 1 tile at 56, 112",
    "Mend a tile’s colors: 3 pixels in 1 tile at 112, 40",
    "Mend a tile’s colors: 5 pixels in 1 tile at 88, 96",
    "Free 1 slot: 1 pixel in 1 tile at 88, 120",
    "Free 1 slot: 1 pixel in 1 tile at 104, 96",
    "Free 1 slot: 3 pixels in 1 tile at 136, 88",
  ]
}

test "each repaint of one tile says where the tile that its preview outlines is" {
  set_time_limit(120s)
  tab = open_example()
  listed = offers(tab)
  expect listed.count(offer => offer.contains(" in 1 tile")) >= 6
  for position, offer in listed {
    choose(tab, position)
    outlined = (tab.attribute(css(".repainted"), "d") else "").split('M').list()[1..].list()
    corner = outlined[0].cut('h').0.replace(" ", ", ")
    expect offer.ends_with(" at {corner}") == (outlined.size == 1)
  }
}

test "a preview shows the change, and canceling it leaves the scene alone" {
  tab = open_example()
  expect not tab.is_visible("Apply")
  choose(tab, 1)
  expect tab.attribute(css(".changed"), "d") == "M57 112h1v1h-1zM58 112h1v1h-1z"
  expect tab.has_text(css(".inspector"), "Previewing 2 changed pixels.")
  expect color_at(tab, 57, 112) != pennant
  press_button(tab, "Before")
  expect color_at(tab, 57, 112) == pennant
  press_button(tab, "Cancel")
  expect tab.is_disabled("Undo") and verdict(tab) == example_verdict and not tab.is_visible("Apply")
}

test "applying a repaint gives the figures that it promised, and can be undone" {
  set_time_limit(120s)
  tab = open_example()
  choose(tab, 4)
  expect tab.texts(css(".decision dd")) == ["44 → 43", "6 → 5"]
  press_button(tab, "Apply")
  expect verdict(tab) == "5 tiles don’t fit, 43 of 41 slots, 2 over" and not tab.is_visible("Apply")
  press_button(tab, "Undo")
  expect verdict(tab) == example_verdict and not tab.is_visible("Apply")
}

test "the full repaint makes the scene fit" {
  tab = open_mended_example()
  expect verdict(tab) == "The scene fits, 41 of 41 slots, 0 free"
  expect tab.attribute(css(".culprits"), "d") == ""
}

test "Apply changes just the pixels that were outlined, to the colors that were previewed" {
  set_time_limit(120s)
  (tab, before) = (open_example(), example.castle().scene)
  for (position, pixel_count) in [(0, 20), (3, 5), (6, 3)] {
    choose(tab, position)
    outlined = tab.attribute(css(".changed"), "d") else ""
    var previewed = copy before
    for box in outlined.split('M').list()[1..] {
      numbers = box.cut('h').0.words().list().filter_map(word => word.to_int())
      previewed.put(numbers[0], numbers[1], Color(color_at(tab, numbers[0], numbers[1])))
    }

    expect tab.is_disabled("Undo") and colors.differences(before, previewed).size == pixel_count
    press_button(tab, "Apply")
    expect saved_scene(tab) == previewed
    press_button(tab, "Undo")
  }
}

// The claims in app.stet let off all of ApplyButton, so only this says which of its events apply.
test "nothing short of a whole press on Apply applies a repaint" {
  set_time_limit(120s)
  tab = open_example()
  choose(tab, 4)
  tab.focus("Apply")
  tab.hover("Apply")
  wait(10m)
  tab.pointer_down()
  tab.hover(css("h1"))
  tab.pointer_up()
  tab.press_in("Apply", "tab")
  settle()
  expect tab.is_disabled("Undo")
  tab.press_in("Apply", "enter")
  settle()
  expect verdict(tab) == "5 tiles don’t fit, 43 of 41 slots, 2 over"
}

test "a double click on Apply applies one repaint" {
  set_time_limit(120s)
  tab = open_example()
  choose(tab, 4)
  tab.double_click("Apply")
  settle()
  press_button(tab, "Undo")
  expect tab.is_disabled("Undo")
}

test "a preview closes when the limits change or the canvas is pressed, and paints nothing" {
  tab = open_example()
  choose(tab, 1)
  paint(tab, [(66, 2)])
  expect not tab.is_visible("Apply") and tab.is_disabled("Undo")
  choose(tab, 1)
  enter(tab, "Tile slots", "60")
  expect not tab.is_visible("Apply") and color_at(tab, 57, 112) == pennant
}

test "the old repaints are withdrawn at once when the limits change" {
  tab = open_example()
  choose(tab, 0)
  tab.type("Console", "Super NES")
  expect offers(tab).is_empty() and tab.is_visible("Looking for repaints…")
  settle()
  expect not offers(tab).is_empty() and not tab.is_visible("Looking for repaints…")
}

test "offers that come back with Undo have their own scene's figures" {
  tab = open_example()
  choose(tab, 4)
  tab.click("Apply")

  // The repainted scene has been fitted, but its own offers haven't arrived.
  expect becomes_true(1s, () => verdict(tab) != example_verdict)
  expect offers(tab).is_empty()
  tab.click("Undo")
  expect offers(tab)[4] == "Free 1 slot: 1 pixel in 1 tile at 88, 120"
}
