// Steps and questions that the page tests share.
import test_tabs { BrowserTab, css, open_tab, wait }

// Opens the page, and waits for the example to be fitted.
pub fn open_example() -> BrowserTab {
  tab = open_tab("/")
  settle()
  tab
}

pub fn settle() { wait(200ms) }

pub fn enter(tab: BrowserTab, field: Str, text: Str) {
  tab.type(field, text)
  tab.press("enter")
  settle()
}

pub fn press_button(tab: BrowserTab, label: Str) {
  tab.click(label)
  settle()
}

pub fn verdict(tab: BrowserTab) -> Text {
  (tab.texts(css(".verdict h2")) + tab.texts(css(".slot-meter span"))).join(", ")
}
