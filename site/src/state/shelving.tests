// Bringing back earlier scenes, from the page.
import json
import random
import test_tabs { BrowserTab, css }
import ../driving { choose, drop, enter, open_example, press_button, saved_scene, settle }
import ../rules/colors { Picture }
import ../rules/games { four_text }
import ../rules/shelf { Shelf }

with test_tabs

// Each scene is known by a letter, which is the color of its first pixel.
fn open_scene(tab: BrowserTab, letter: u8) {
  drop(tab, "scene.txt", "text/plain", four_text.replace("#000000", "#{Int(letter).hex(6)}"))
}

fn letter_of(scene: Picture) -> Text { "{Char(u8(scene.items[0]))}" }

fn menu(tab: BrowserTab) -> Text {
  shelf = json.decode<Shelf>(tab.stored(:local, "replaced") else panic("nothing is shelved"))
  shelf.projects.map(project => letter_of(project.scene)).join("")
}

fn reload(tab: BrowserTab) {
  tab.reload()
  settle()
}

fn open_four() -> BrowserTab {
  tab = open_example()
  for letter in "ABCD".bytes { open_scene(tab, letter) }
  reload(tab)
  tab
}

fn bring_back(tab: BrowserTab, letter: u8) {
  position = menu(tab).find(letter) else panic("it isn't in the menu")
  choose(tab, "Bring back earlier scene {position + 1}")
}

// The scene that's open, and those in the menu.
fn shown(tab: BrowserTab) -> (Text, Text) {
  tab.click("Scene")
  expect tab.count(css(".replaced")) == menu(tab).size
  tab.press("escape")
  (letter_of(saved_scene(tab)), menu(tab))
}

fn after_reload(tab: BrowserTab) -> (Text, Text) {
  reload(tab)
  shown(tab)
}

test "a scene that's brought back changes places with the one that was open" {
  set_time_limit(120s)
  tab = open_four()
  for (letter, others) in [("C", "DBA"), ("A", "CDB"), ("B", "ACD"), ("D", "BAC")] {
    bring_back(tab, letter[0])
    expect after_reload(tab) == (letter, others)
  }
}

test "Undo and Redo have them change places again" {
  set_time_limit(120s)
  (tab, redoes) = (open_four(), each(false, true))
  bring_back(tab, 'C')
  press_button(tab, "Undo")
  if redoes { press_button(tab, "Redo") }
  expect after_reload(tab) == if redoes { ("C", "DBA") } else { ("D", "CBA") }
}

test "the menu holds a fourth scene that Undo puts there, until the next is replaced" {
  set_time_limit(120s)
  tab = open_example()
  for letter in "ABCD".bytes { open_scene(tab, letter) }
  bring_back(tab, 'C')
  for letter in "EFGH".bytes { open_scene(tab, letter) }
  for _ in 0..5 { press_button(tab, "Undo") }
  expect shown(tab) == ("D", "CGFE")
  open_scene(tab, 'I')
  expect shown(tab) == ("I", "DCG")
}

type Step = open | start_blank | set_slots | bring_back | undo | redo

// The scenes that a reload would leave. A blank one has no letter, and needn't be kept.
fn kept(tab: BrowserTab) -> Text {
  scene = saved_scene(tab)
  menu(tab) + if scene.items.all(color => color == scene.items[0]) { "" } else { letter_of(scene) }
}

// Takes those of the steps that can be taken, and checks what each one leaves.
fn check_session(steps: [Step], seed: Int) {
  tab = open_four()
  var rng = random.new(seed), done = List<Step>(), undone = List<Step>()
  for number, step in steps {
    (before, was) = (kept(tab), tab.stored(:local, "project"))
    outgoing = before[menu(tab).size..]
    var taken = step
    match step {
      :open => open_scene(tab, u8('E' + number))
      :start_blank => {
        choose(tab, "New…")
        enter(tab, "Width", "{8 + number}")
      }
      :set_slots => enter(tab, "Tile slots", "{2 + number}")
      :bring_back => bring_back(tab, rng.choice(menu(tab).bytes) else continue)
      :undo => {
        taken = done.pop() else continue
        undone.push(taken)
        press_button(tab, "Undo")
      }
      :redo => {
        taken = undone.pop() else continue
        done.push(taken)
        press_button(tab, "Redo")
      }
    }

    if step is not :undo | :redo and tab.stored(:local, "project") != was {
      done.push(step)
      undone.clear()
    }

    // Only replacing a scene may push an older one out, and then the replaced one is kept.
    if taken is :bring_back | :set_slots {
      expect before.bytes.all(letter => kept(tab).has(letter))
    } else if step is not :undo {
      expect menu(tab).contains(outgoing) and menu(tab).size <= 3
    }
  }
}

test "in any session, bringing a scene back, or undoing or redoing that, loses none" {
  set_time_limit(180s)
  seed = each(0..4)
  var rng = random.new(seed)
  likely: List<Step> = Step.all.list() + [:bring_back, :bring_back, :undo, :undo, :redo]
  check_session(List.filled(40, 0).map(_ => likely[rng.below(likely.size)]), seed)
}

test "nor does it when later scenes have since filled the menu" {
  set_time_limit(180s)
  start: List<Step> = [each(Step.start_blank, Step.set_slots), :bring_back]
  there_and_back = List.filled(4, Step.open) + List.filled(5, Step.undo)
  check_session(start + there_and_back + List.filled(5, Step.redo), 0)
}

test "a large scene that gives way to a small one is kept when the browser has no room to spare" {
  set_time_limit(120s)
  tab = open_four()
  choose(tab, "Resize…")
  enter(tab, "Width", "320")
  used = tab.stored_keys(:local).sum(key => key.size + (tab.stored(:local, key) else "").size)
  tab.store(:local, "filler", "x".repeat(5 * 1024 * 1024 - used - 1000))
  bring_back(tab, 'C')
  expect after_reload(tab) == ("C", "DDB")
}
