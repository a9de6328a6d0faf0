// Where the page is scrolled to, as a match begins and while it's played.
import test_tabs { BrowserTab, css, open_tab, wait }
import ./helpers { one_swap, resume, saved_match }

with test_tabs

fn scroll_down(tab: BrowserTab, pixels: F64) {
  tab.scroll_by(css(".playground"), 0.0, pixels)
  wait(500ms)
}

fn scrolled(tab: BrowserTab) -> F64 { -tab.bounding_box(css("html")).y }

// The screen that has this button, which begins a match.
fn open_at(button: Str) -> BrowserTab {
  if button.starts_with("Again") { return resume(one_swap(), rounds: 2) }
  tab = open_tab("/")
  if button == "Watch them play" { tab.click("Computer plays Ada") }
  tab
}

const beginnings: List<Text> = [
  "Start the match",
  "Watch them play",
  "Again, with Ada in the middle",
]

test "on a phone, a match begins with the toolbar and the whole playground on the screen" {
  set_time_limit(120s)
  (width, height) = each((390, 664), (360, 640))
  button = beginnings[each(0..3)]
  tab = open_at(button)
  tab.resize(width, height)
  scroll_down(tab, 2000.0)
  expect scrolled(tab) > 100.0
  tab.click(button)
  wait(1s)
  for box in tab.bounding_boxes(css(".toolbar, .playground")) {
    expect box.y >= 0.0 and box.y + box.height <= F64(height)
  }
}

type Means = finger | mouse | keyboard

fn press(tab: BrowserTab, button: Str, means: Means) {
  match means {
    :finger => tab.tap(button)
    :mouse => tab.click(button)
    :keyboard => tab.press_in(button, "enter")
  }
}

// On a phone, a phone on its side, and a short window with the panels beside the playground.
const windows = [(320, 568), (664, 320), (1000, 400)]

test "however a match is begun, and in whatever window, the page is at its top and stays there" {
  set_time_limit(120s)
  (i, means) = (each(0..3), each(0..3))
  tab = open_at(beginnings[i])
  (width, height) = windows[(i + means) % 3]
  tab.resize(width, height)
  scroll_down(tab, 2000.0)
  expect scrolled(tab) > 100.0
  press(tab, beginnings[i], Means.all[means])
  for delay in [50ms, 3s] {
    wait(delay)
    expect scrolled(tab) == 0.0
  }
}

test "while the computer children play, the page stays where it was scrolled" {
  set_time_limit(120s)
  tab = resume([], people: [])
  tab.resize(390, 664)
  scroll_down(tab, each(150.0, 450.0))
  before = scrolled(tab)
  for _ in 0..10 {
    wait(1s)
    expect scrolled(tab) == before
  }

  expect before > 100.0 and saved_match(tab).actions.size > 5
}

test "while people play, the page stays where it was scrolled" {
  set_time_limit(120s)
  means = Means.all[each(0..3)]
  tab = resume([])
  tab.resize(390, 664)
  scroll_down(tab, each(250.0, 450.0))
  before = scrolled(tab)
  expect before > 100.0
  for button in [
    "Ask Bo to swap",
    "Accept",
    "Offer a truce for 3",
    "Refuse",
    "Run to the top side",
    "Run to the tree",
  ] {
    press(tab, button, means)
    wait(2s)
    expect scrolled(tab) == before
  }
}
