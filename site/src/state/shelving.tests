// Bringing back earlier scenes, from the page.
import json
import test_tabs { BrowserTab, css }
import ../driving { choose, drop, open_example, press_button, saved_scene, settle }
import ../rules/colors { Picture }
import ../rules/games { four_text }
import ../rules/shelf { Shelf }

with test_tabs

// Each scene is known by a letter, which is the color of its first pixel.
fn open_scene(tab: BrowserTab, letter: u8) {
  drop(tab, "scene.txt", "text/plain", four_text.replace("#000000", "#{Int(letter).hex(6)}"))
}

fn letter_of(scene: Picture) -> Text { "{Char(u8(scene.items[0]))}" }

fn menu(tab: BrowserTab) -> Text {
  shelf = json.decode<Shelf>(tab.stored(:local, "replaced") else panic("nothing is shelved"))
  shelf.projects.map(project => letter_of(project.scene)).join("")
}

fn reload(tab: BrowserTab) {
  tab.reload()
  settle()
}

fn open_four() -> BrowserTab {
  tab = open_example()
  for letter in "ABCD".bytes { open_scene(tab, letter) }
  reload(tab)
  tab
}

fn bring_back(tab: BrowserTab, letter: u8) {
  position = menu(tab).find(letter) else panic("it isn't in the menu")
  choose(tab, "Bring back earlier scene {position + 1}")
}

// The scene that's open, and those in the menu.
fn after_reload(tab: BrowserTab) -> (Text, Text) {
  reload(tab)
  tab.click("Scene")
  expect tab.count(css(".replaced")) == menu(tab).size
  tab.press("escape")
  (letter_of(saved_scene(tab)), menu(tab))
}

test "a scene that's brought back changes places with the one that was open" {
  set_time_limit(120s)
  tab = open_four()
  for (letter, others) in [("C", "DBA"), ("A", "CDB"), ("B", "ACD"), ("D", "BAC")] {
    bring_back(tab, letter[0])
    expect after_reload(tab) == (letter, others)
  }
}

test "Undo and Redo have them change places again" {
  set_time_limit(120s)
  (tab, redoes) = (open_four(), each(false, true))
  bring_back(tab, 'C')
  press_button(tab, "Undo")
  if redoes { press_button(tab, "Redo") }
  expect after_reload(tab) == if redoes { ("C", "DBA") } else { ("D", "CBA") }
}
