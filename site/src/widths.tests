// Every screen and dialog fits the window's width, from 320 pixels up.
import test_tabs { BrowserTab, css, open_tab, wait }
import ./helpers { choose, deal, moves, one_swap, resume }

with test_tabs

fn expect_fit(tab: BrowserTab, width: Int) {
  expect not tab.overflows_horizontally(css("html"))
  for box in tab.bounding_boxes(css("button, dialog, .die")) {
    expect box.x >= 0.0 and box.x + box.width <= F64(width)
  }
}

test "a narrow phone shows the whole die and every button, all through a deal" {
  set_time_limit(120s)
  tab = resume([])
  tab.resize(320, 740)
  wait(1s)
  expect_fit(tab, 320)
  for title in ["Ask Bo to swap", "Accept", "Offer a truce for 3", "Refuse"] {
    choose(tab, title)
    expect_fit(tab, 320)
  }
}
