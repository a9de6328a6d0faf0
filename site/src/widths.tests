// Every screen and dialog fits the window's width, from 320 pixels up.
import test_tabs { BrowserTab, css, open_tab, wait }
import ./helpers {
  choose, crowded_run, deal, moments, moves, one_swap_and_a_trick, open_match, random_match,
  repeated, resume, target,
}

with test_tabs

// All that holds words or controls. The tally may scroll in its frame, and a lit spot's badge
// stands outside the spot.
const containers = "html, .masthead, .panel, dialog, :is(.panel:not(.chalkboard), dialog) :not(svg, svg *, option, .sr-only)"

fn expect_fit(tab: BrowserTab, width: Int) {
  expect not tab.overflows_horizontally(css(containers))
  for box in tab.bounding_boxes(css("button, dialog, .die, .panel, .bubble, [role=tooltip]")) {
    expect box.x >= 0.0 and box.x + box.width <= F64(width)
  }
}

test "a narrow phone shows the whole die and every button, all through a deal" {
  set_time_limit(120s)
  tab = resume([])
  tab.resize(320, 740)
  wait(1s)
  expect_fit(tab, 320)
  for title in ["Ask Bo to swap", "Accept", "Offer a truce for 3", "Refuse"] {
    choose(tab, title)
    expect_fit(tab, 320)
  }
}

type Screen =
  | lobby
  | offers
  | answer
  | prices
  | truce
  | run
  | lineup
  | rules
  | leaving
  | finishing
  | results

// Each is as wide as it gets, with the longest names, two digits in the round, and many marks.
fn open_screen(screen: Screen) -> BrowserTab {
  broken_promise = deal(:bo) + moves([:tree, :swings, :sandpit, :bench, :middle])
  late = repeated(12, broken_promise)
  tab = match screen {
    :lobby => open_tab("/")
    :offers | :rules | :leaving => resume(late, rounds: 20)
    :answer => resume(late + [:ask(:cleo)], rounds: 20)
    :prices => resume(late + [:ask(:dev), :accept], people: [:ada, :effie], rounds: 20)
    :truce => resume(late + [:ask(:cleo), :accept, :offer_truce(5), :accept], rounds: 20)
    :run => resume(crowded_run())
    :lineup => resume(late + deal(:cleo), people: [], rounds: 20)
    :finishing => resume(moves([:tree]) + deal(:dev) + moves([:west]) + deal(:ada))
    :results => resume(
      one_swap_and_a_trick()
        + moves([:sandpit, :bench, :middle])
        + moves([:north, :tree, :sandpit, :bench, :middle]),
      rounds: 4,
    )
  }

  match screen {
    :run => tab.focus(css(target(:east)))
    :rules => tab.click("Rules")
    :leaving => tab.click("New match")
    :finishing => tab.click("Finish early")
    :results => { expect tab.count(css(".results dt")) == 3 }
    else => {}
  }

  tab
}

test "every screen and dialog fits, on narrow phones and on each side of a change of layout" {
  set_time_limit(120s)
  tab = open_screen(Screen.all[each(0..Screen.all.size)])
  for width in [320, 340, 360, 479, 480, 863, 864, 1280] {
    tab.resize(width, 740)
    wait(400ms)
    expect_fit(tab, width)
  }
}

test "every moment of a random match fits a narrow phone" {
  set_time_limit(120s)
  whole = random_match(each(0..2), 3)
  for moment in moments(whole) + [whole] {
    tab = open_match(moment)
    tab.resize(320, 740)
    wait(400ms)
    expect_fit(tab, 320)
    tab.close()
  }
}

test "the words under the order of turns don't run together on a narrow phone" {
  set_time_limit(120s)
  tab = resume([], people: [])
  tab.resize(each(320, 360), 740)
  words = tab.bounding_boxes(css(".lineup small"))
  for i in 1..words.size {
    expect words[i].x - (words[i - 1].x + words[i - 1].width) >= 4.0
  }
}
