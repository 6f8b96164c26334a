// Keeping earlier scenes and bringing them back, from the page.
import json
import random
import test_tabs { BrowserTab, css }
import ../driving {
  choose, drop, enter, gold, open_example, paint, press_button, saved_scene, settle, sprite_png,
}
import ../rules/colors { Color, Picture }
import ../rules/earlier_scenes { EarlierScenes }
import ../rules/exporting
import ../rules/games { four_text, readme_text }
import ../rules/grid
import ../rules/limits { Limits }
import ../rules/locks { Locks }
import ../rules/project { Project }
import ../rules/screens { Screen }
import ../search/report { Report }
import ./example

with test_tabs

// Paints a dot on the example, and gives the scene that it makes.
fn paint_dot(tab: BrowserTab) -> Picture {
  paint(tab, [(66, 2)])
  var painted = example.castle().scene
  painted.put(66, 2, gold)
  painted
}

fn is_saved(tab: BrowserTab, picture: Picture) -> Bool {
  pixels = json.encode(picture.items)
  tab.stored_keys(:local).any(key => (tab.stored(:local, key) else "").contains(pixels))
}

test "a painting outlasts a look at the example and a reload" {
  set_time_limit(120s)
  tab = open_example()
  painted = paint_dot(tab)
  expect is_saved(tab, painted)
  choose(tab, "Open the example")
  tab.reload()
  settle()
  expect is_saved(tab, painted)
  choose(tab, "Bring back earlier scene 1")
  expect saved_scene(tab) == painted
}

test "the example and blank scenes aren't kept, so they never push a painting out" {
  set_time_limit(120s)
  tab = open_example()
  painted = paint_dot(tab)
  for width in ["16", "24", "32"] {
    choose(tab, "Open the example")
    choose(tab, "New…")
    enter(tab, "Width", width)
  }

  tab.click("Scene")
  expect tab.count(css(".earlier-scene")) == 1 and is_saved(tab, painted)
}

test "the browser has room for the largest scenes, open and all along the menu" {
  set_time_limit(180s)
  tab = open_example()
  limits = example.castle().limits
  scenes = List.filled_by(4, n => grid.filled_by(320, 320, (x, _) => Color(0xfffff0 + n + x / 160)))
  for largest in scenes {
    text = exporting.text_of(Report(largest, limits).fit) else panic("it fits")
    drop(tab, "large.txt", "text/plain", text)
  }

  expect scenes.all(largest => is_saved(tab, largest))
}

test "the browser has room for the largest scenes with 2,048 locked tiles beside each" {
  limits = Limits { tile_width: 8, tile_height: 8, palettes: 16, colors: 16, slots: 2048 }
  (_, tileset) = Screen { width: 8, height: 8, limits }.draw_with_tileset(1)
  largest: Picture = grid.filled_by(320, 320, (_, _) => Color(0xffffff))
  project = Project { scene: largest, limits, locks: Frozen.of(Locks { tileset }) }
  expect 4 * json.encode(project).size < 5_000_000
}

type Replacement = example | new_scene | crop | picture | export

fn replace_by(tab: BrowserTab, replacement: Replacement) {
  match replacement {
    :example => choose(tab, "Open the example")
    :new_scene | :crop => {
      choose(tab, if replacement is :crop { "Resize…" } else { "New…" })
      enter(tab, "Width", "16")
    }
    :picture => drop(tab, "sprite.png", "image/png", sprite_png)
    :export => drop(tab, "two.txt", "text/plain", readme_text)
  }
}

test "however a painting is replaced, it's still saved once Undo has forgotten it" {
  set_time_limit(180s)
  tab = open_example()
  painted = paint_dot(tab)
  replace_by(tab, each(Replacement.all))

  // What took its place is replaced too, in another tab, which clears this one's history.
  other = open_example()
  choose(other, "New…")
  enter(other, "Width", "24")
  expect tab.is_disabled("Undo") and is_saved(tab, painted)
}

// Each scene is known by a letter, which is the color of its first pixel.
fn open_scene(tab: BrowserTab, letter: u8) {
  drop(tab, "scene.txt", "text/plain", four_text.replace("#000000", "#{Int(letter).hex(6)}"))
}

fn letter_of(scene: Picture) -> Text { "{Char(u8(scene.items[0]))}" }

fn menu(tab: BrowserTab) -> Text {
  earlier = json.decode<EarlierScenes>(tab.stored(:local, "replaced") else panic("none is saved"))
  earlier.projects.map(project => letter_of(project.scene)).join("")
}

fn reload(tab: BrowserTab) {
  tab.reload()
  settle()
}

fn open_four() -> BrowserTab {
  tab = open_example()
  for letter in "ABCD".bytes { open_scene(tab, letter) }
  reload(tab)
  tab
}

fn bring_back(tab: BrowserTab, letter: u8) {
  position = menu(tab).find(letter) else panic("it isn't in the menu")
  choose(tab, "Bring back earlier scene {position + 1}")
}

// The scene that's open, and those in the menu.
fn shown(tab: BrowserTab) -> (Text, Text) {
  tab.click("Scene")
  expect tab.count(css(".earlier-scene")) == menu(tab).size
  tab.press("escape")
  (letter_of(saved_scene(tab)), menu(tab))
}

fn after_reload(tab: BrowserTab) -> (Text, Text) {
  reload(tab)
  shown(tab)
}

test "a scene that's brought back changes places with the one that was open" {
  set_time_limit(120s)
  tab = open_four()
  for (letter, others) in [("C", "DBA"), ("A", "CDB"), ("B", "ACD"), ("D", "BAC")] {
    bring_back(tab, letter[0])
    expect after_reload(tab) == (letter, others)
  }
}

test "Undo and Redo have them change places again" {
  set_time_limit(120s)
  (tab, redoes) = (open_four(), each(false, true))
  bring_back(tab, 'C')
  press_button(tab, "Undo")
  if redoes { press_button(tab, "Redo") }
  expect after_reload(tab) == if redoes { ("C", "DBA") } else { ("D", "CBA") }
}

test "the menu holds a fourth scene that Undo puts there, until the next is replaced" {
  set_time_limit(120s)
  tab = open_example()
  for letter in "ABCD".bytes { open_scene(tab, letter) }
  bring_back(tab, 'C')
  for letter in "EFGH".bytes { open_scene(tab, letter) }
  for _ in 0..5 { press_button(tab, "Undo") }
  expect shown(tab) == ("D", "CGFE")
  open_scene(tab, 'I')
  expect shown(tab) == ("I", "DCG")
}

type Step = open | start_blank | set_slots | bring_back | undo | redo

// The scenes that a reload would leave. A blank one has no letter, and needn't be kept.
fn kept(tab: BrowserTab) -> Text {
  scene = saved_scene(tab)
  menu(tab) + if scene.items.all(color => color == scene.items[0]) { "" } else { letter_of(scene) }
}

// Takes those of the steps that can be taken, and checks what each one leaves.
fn check_session(steps: [Step], seed: Int) {
  tab = open_four()
  var rng = random.new(seed), done = List<Step>(), undone = List<Step>()
  for number, step in steps {
    (before, was) = (kept(tab), tab.stored(:local, "project"))
    outgoing = before[menu(tab).size..]
    var taken = step
    match step {
      :open => open_scene(tab, u8('E' + number))
      :start_blank => {
        choose(tab, "New…")
        enter(tab, "Width", "{8 + number}")
      }
      :set_slots => enter(tab, "Tile slots", "{2 + number}")
      :bring_back => bring_back(tab, rng.choice(menu(tab).bytes) else continue)
      :undo => {
        taken = done.pop() else continue
        undone.push(taken)
        press_button(tab, "Undo")
      }
      :redo => {
        taken = undone.pop() else continue
        done.push(taken)
        press_button(tab, "Redo")
      }
    }

    if step is not :undo | :redo and tab.stored(:local, "project") != was {
      done.push(step)
      undone.clear()
    }

    // Only replacing a scene may push an older one out, and then the replaced one is kept.
    if taken is :bring_back | :set_slots {
      expect before.bytes.all(letter => kept(tab).has(letter))
    } else if step is not :undo {
      expect menu(tab).contains(outgoing) and menu(tab).size <= 3
    }
  }
}

test "in any session, bringing a scene back, or undoing or redoing that, loses none" {
  set_time_limit(180s)
  seed = each(0..4)
  var rng = random.new(seed)
  likely: List<Step> = Step.all.list() + [:bring_back, :bring_back, :undo, :undo, :redo]
  check_session(List.filled(40, 0).map(_ => likely[rng.below(likely.size)]), seed)
}

test "nor does it when later scenes have since filled the menu" {
  set_time_limit(180s)
  start: List<Step> = [each(Step.start_blank, Step.set_slots), :bring_back]
  there_and_back = List.filled(4, Step.open) + List.filled(5, Step.undo)
  check_session(start + there_and_back + List.filled(5, Step.redo), 0)
}

test "a large scene that gives way to a small one is kept when the browser has no room to spare" {
  set_time_limit(120s)
  tab = open_four()
  choose(tab, "Resize…")
  enter(tab, "Width", "320")
  used = tab.stored_keys(:local).sum(key => key.size + (tab.stored(:local, key) else "").size)
  tab.store(:local, "filler", "x".repeat(5 * 1024 * 1024 - used - 1000))
  bring_back(tab, 'C')
  expect after_reload(tab) == ("C", "DDB")
}
