// Where the page is scrolled to, as a match begins and while it's played.
import test_tabs { BrowserTab, css, open_tab, wait }
import ./helpers { one_swap, resume }

with test_tabs

fn scroll_down(tab: BrowserTab, pixels: F64) {
  tab.scroll_by(css(".playground"), 0.0, pixels)
  wait(500ms)
}

fn scrolled(tab: BrowserTab) -> F64 { -tab.bounding_box(css("html")).y }

// The screen that has this button, which begins a match.
fn open_at(button: Str) -> BrowserTab {
  if button.starts_with("Again") { return resume(one_swap(), rounds: 2) }
  tab = open_tab("/")
  if button == "Watch them play" { tab.click("Computer plays Ada") }
  tab
}

const beginnings: List<Text> = [
  "Start the match",
  "Watch them play",
  "Again, with Ada in the middle",
]

test "on a phone, a match begins with the toolbar and the whole playground on the screen" {
  set_time_limit(120s)
  (width, height) = each((390, 664), (360, 640))
  button = beginnings[each(0..3)]
  tab = open_at(button)
  tab.resize(width, height)
  scroll_down(tab, 2000.0)
  expect scrolled(tab) > 100.0
  tab.click(button)
  wait(1s)
  for box in tab.bounding_boxes(css(".toolbar, .playground")) {
    expect box.y >= 0.0 and box.y + box.height <= F64(height)
  }
}
