import test_tabs { BrowserTab, css, open_tab, wait }
import ./children { Child }

// Opens a match in which every child is a person, so that a test decides all that happens.
pub fn five_people() -> BrowserTab {
  tab = open_tab("/")
  for child in Child.all { tab.click("Person plays {child.label}") }
  tab.click("Start the match")
  tab
}

// Presses one of the turn's buttons, and waits until it has played out.
pub fn choose(tab: BrowserTab, title: Str) {
  tab.click(css(".option[aria-label='{title}']"))
  wait(10s)
}

pub fn options(tab: BrowserTab) -> List<Text> { tab.texts(css(".option strong")) }
pub fn effects(tab: BrowserTab) -> List<Text> { tab.texts(css(".option small")) }
pub fn heading(tab: BrowserTab) -> Text { tab.texts(css(".turn h2")).join("") }
