// Every screen and dialog fits the window's width, from 320 pixels up.
import test_tabs { BrowserTab, css, open_tab, wait }
import ./game { Action }
import ./helpers {
  Screen, choose, crowded_run, deal, moments, moves, one_swap_and_a_trick, open_match, open_screen,
  random_match, repeated, resume, target,
}

with test_tabs

// All that holds words or controls. The tally may scroll in its frame, and a lit spot's badge
// stands outside the spot.
const containers = "html, .masthead, .panel, dialog, :is(.panel:not(.chalkboard), dialog) :not(svg, svg *, option, .sr-only)"

fn expect_fit(tab: BrowserTab, width: Int) {
  expect not tab.overflows_horizontally(css(containers))
  for box in tab.bounding_boxes(css("button, dialog, .die, .panel, .bubble, [role=tooltip]")) {
    expect box.x >= 0.0 and box.x + box.width <= F64(width)
  }
}

test "a narrow phone shows the whole die and every button, all through a deal" {
  set_time_limit(120s)
  tab = resume([])
  tab.resize(320, 740)
  wait(1s)
  expect_fit(tab, 320)
  for title in ["Ask Bo to swap", "Accept", "Offer a truce for 3", "Refuse"] {
    choose(tab, title)
    expect_fit(tab, 320)
  }
}

// These are narrow phones, and each side of a change of layout.
fn expect_fit_at_every_width(tab: BrowserTab) {
  for width in [320, 340, 360, 479, 480, 863, 864, 1280] {
    tab.resize(width, 740)
    wait(400ms)
    expect_fit(tab, width)
  }
}

fn twelve_broken_promises() -> List<Action> {
  repeated(12, deal(:bo) + moves([:tree, :swings, :sandpit, :bench, :middle]))
}

test "every screen fits, even with two digits in the round and many marks" {
  set_time_limit(120s)
  screen = Screen.all[each(0..Screen.all.size)]
  expect_fit_at_every_width(open_screen(screen, earlier: twelve_broken_promises()))
}

test "the order of turns fits, with five computer children and a swap under way" {
  set_time_limit(120s)
  expect_fit_at_every_width(resume(twelve_broken_promises() + deal(:cleo), people: [], rounds: 20))
}

test "every dialog fits, even with two swaps whose odds would fall" {
  set_time_limit(120s)
  tab = resume(moves([:tree]) + deal(:dev) + moves([:west]) + deal(:ada))
  tab.click(each("Rules", "New match", "Finish early"))
  expect_fit_at_every_width(tab)
}

test "a crowded run fits, with a tip showing at its edge" {
  set_time_limit(120s)
  tab = resume(crowded_run())
  tab.focus(css(target(:east)))
  expect_fit_at_every_width(tab)
}

test "the results fit, with all three awards" {
  set_time_limit(120s)
  ending = moves([:sandpit, :bench, :middle, :north, :tree, :sandpit, :bench, :middle])
  tab = resume(one_swap_and_a_trick() + ending, rounds: 4)
  expect tab.count(css(".results dt")) == 3
  expect_fit_at_every_width(tab)
}

test "every moment of a random match fits a narrow phone" {
  set_time_limit(120s)
  whole = random_match(each(0..2), 3)
  for moment in moments(whole) + [whole] {
    tab = open_match(moment)
    tab.resize(320, 740)
    wait(400ms)
    expect_fit(tab, 320)
    tab.close()
  }
}

test "the words under the order of turns don't run together on a narrow phone" {
  set_time_limit(120s)
  tab = resume([], people: [])
  tab.resize(each(320, 360), 740)
  words = tab.bounding_boxes(css(".lineup small"))
  for i in 1..words.size {
    expect words[i].x - (words[i - 1].x + words[i - 1].width) >= 4.0
  }
}
