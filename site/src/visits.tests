// Back and Forward, in a tab that has opened the game twice.
import test_tabs { BrowserTab, becomes_true, css, open_tab, wait }
import ./children { Child }
import ./helpers { choose, five_people, go, heading, scores }

with test_tabs

// Only Chromium keeps a page for its Back button, and measuring something moves a test there.
fn open_again(tab: BrowserTab) {
  _ = tab.bounding_box(css("main"))
  tab.visit("/index.html")
}

fn stay_put_for_a_round(tab: BrowserTab) { go(tab, [:tree, :swings, :sandpit, :bench, :middle]) }

fn expect_turn(tab: BrowserTab, child: Child, round: Int, effies_points: Int) {
  expect heading(tab) == "{child.label}’s turn" and tab.is_visible("Round {round} of 15")
  expect scores(tab) == ["0", "0", "0", "0", "{effies_points}"]
}

test "Back shows the match as it was left on a later visit, and plays on from there" {
  set_time_limit(120s)
  tab = five_people()
  open_again(tab)
  for _ in 0..2 { stay_put_for_a_round(tab) }

  tab.back()
  expect_turn(tab, :ada, 3, 14)
  choose(tab, "Stay at the tree")
  expect_turn(tab, :bo, 3, 14)
  tab.reload()
  expect_turn(tab, :bo, 3, 14)
  tab.forward()
  expect_turn(tab, :bo, 3, 14)
}

test "Back shows a match that was begun later, and Forward doesn't bring back one that was left" {
  set_time_limit(120s)
  tab = open_tab("/")
  open_again(tab)
  for child in Child.all { tab.click("Person plays {child.label}") }
  tab.click("Start the match")
  wait(1s)
  stay_put_for_a_round(tab)

  tab.back()
  expect_turn(tab, :ada, 2, 12)
  for button in ["New match", "Leave it"] { tab.click(button) }

  tab.forward()
  expect tab.is_visible("Start the match")
  tab.reload()
  expect tab.is_visible("Start the match")
}

// All that the page shows, without its address.
fn shown(tab: BrowserTab) -> Text { tab.screen().lines()[1..].join("\n") }

test "a match among computers that was paused on a later visit is still paused after Back" {
  set_time_limit(120s)
  tab = open_tab("/")
  for button in ["Computer plays Ada", "Watch them play"] { tab.click(button) }

  open_again(tab)
  expect becomes_true(2m, () => tab.is_visible("Round 3 of 15"))
  tab.click("Pause")
  wait(1s)
  paused = shown(tab)

  tab.back()
  expect shown(tab) == paused and tab.attribute("Pause", "aria-pressed") == "true"
  wait(10s)
  expect shown(tab) == paused
  tab.reload()
  expect shown(tab) == paused
}
