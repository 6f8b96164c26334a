import test_tabs { css }
import ../driving { gold, open_example, open_mended_example, paint, press_button, settle }
import ../state/example

with test_tabs

test "a scene with marked tiles isn't exported, even while a repaint that would fit is previewed" {
  tab = open_example()
  press_button(tab, css(".offer.full > button"))
  press_button(tab, "Export")
  expect tab.has_text(css("dialog"), "can’t draw 6 marked tiles") and not tab.is_visible("Download")
  press_button(tab, "Back to the scene")
  expect tab.count(css("dialog")) == 0
}

test "the download rebuilds to exactly what was painted" {
  tab = open_example()
  tab.type("Console", "Super NES")
  paint(tab, [(66, 2), (68, 2)])
  press_button(tab, "Export")
  expect tab.is_visible("All 23,040 pixels match")
  expect tab.color_at(css(".rebuilt canvas"), 67.5, 2.5).g == 0xd2
  tab.click("Download")
  settle()

  var painted = example.castle().scene
  for x in 66..=68 { painted.put(x, 2, gold) }
  sheet = reading.read_sheet(tab.downloads()[0].text())
  expect sheet.rebuild() == painted
  expect (sheet.limits.palettes, sheet.limits.colors, sheet.limits.slots) == (8, 15, 1024)
}

test "the export says what it holds" {
  tab = open_mended_example()
  press_button(tab, "Export")
  expect tab.has_text(css(".rebuilt"), "which has 8 palettes, 41 tiles and a map of 20 by 18.")
}

test "an export waits for the fit, and never gives out the one from before a change" {
  tab = open_example()
  tab.type("Console", "Super NES")
  settle()
  tab.click("Undo")
  tab.click("Export")
  expect tab.is_visible("Fitting the scene…") and not tab.is_visible("Download")
  settle()
  expect tab.has_text(css("dialog"), "can’t draw 6 marked tiles")
}

test "an export that's open follows another tab's painting, both to copy and to download" {
  set_time_limit(120s)
  (first, second) = (open_example(), open_example())
  first.type("Console", "Super NES")
  settle()
  press_button(first, "Export")
  paint(second, [(66, 2)])
  press_button(first, "Copy code")
  press_button(first, "Download")

  var painted = example.castle().scene
  painted.put(66, 2, gold)
  expect reading.read_sheet(first.copied() else "").rebuild() == painted
  expect first.downloads().map(file => (file.name, some(file.text())))
    == [("scene.txt", first.copied())]
}
