// Back and Forward, in a tab that has opened the game twice.
import json
import random
import test_tabs { BrowserTab, becomes_true, css, open_tab, wait }
import ./children { Child }
import ./contest { Contest }
import ./game { Action }
import ./helpers { buttons, choose, deal, five_people, go, heading, reloaded_copy, resume, scores }

with test_tabs

// Only Chromium keeps a page for its Back button, and measuring something moves a test there.
fn open_again(tab: BrowserTab) {
  _ = tab.bounding_box(css("main"))
  tab.visit("/index.html")
}

fn stay_put_for_a_round(tab: BrowserTab) { go(tab, [:tree, :swings, :sandpit, :bench, :middle]) }

fn expect_turn(tab: BrowserTab, child: Child, round: Int, effies_points: Int) {
  expect heading(tab) == "{child.label}’s turn" and tab.is_visible("Round {round} of 15")
  expect scores(tab) == ["0", "0", "0", "0", "{effies_points}"]
}

test "Back shows the match as it was left on a later visit, and plays on from there" {
  set_time_limit(120s)
  tab = five_people()
  open_again(tab)
  for _ in 0..2 { stay_put_for_a_round(tab) }

  tab.back()
  expect_turn(tab, :ada, 3, 14)
  choose(tab, "Stay at the tree")
  expect_turn(tab, :bo, 3, 14)
  tab.reload()
  expect_turn(tab, :bo, 3, 14)
  tab.forward()
  expect_turn(tab, :bo, 3, 14)
}

test "Back shows a match that was begun later, and Forward doesn't bring back one that was left" {
  set_time_limit(120s)
  tab = open_tab("/")
  open_again(tab)
  for child in Child.all { tab.click("Person plays {child.label}") }
  tab.click("Start the match")
  wait(1s)
  stay_put_for_a_round(tab)

  tab.back()
  expect_turn(tab, :ada, 2, 12)
  for button in ["New match", "Leave it"] { tab.click(button) }

  tab.forward()
  expect tab.is_visible("Start the match")
  tab.reload()
  expect tab.is_visible("Start the match")
}

// All that the page shows, without its address.
fn shown(tab: BrowserTab) -> Text { tab.screen().lines()[1..].join("\n") }

test "a match among computers that was paused on a later visit is still paused after Back" {
  set_time_limit(120s)
  tab = open_tab("/")
  for button in ["Computer plays Ada", "Watch them play"] { tab.click(button) }

  open_again(tab)
  expect becomes_true(2m, () => tab.is_visible("Round 3 of 15"))
  tab.click("Pause")
  wait(1s)
  paused = shown(tab)

  tab.back()
  expect shown(tab) == paused and tab.attribute("Pause", "aria-pressed") == "true"
  wait(10s)
  expect shown(tab) == paused
  tab.reload()
  expect shown(tab) == paused
}

fn saved_actions(tab: BrowserTab) -> List<Action> {
  json.decode<Contest?>(tab.stored(:tab, "match") else "null")?.actions else []
}

// Takes a step through the tab's history, which has to go just as a reload would have.
fn expect_as_reloaded(tab: BrowserTab, step: fn()) {
  (twin, before) = (reloaded_copy(tab), saved_actions(tab))
  step()
  tab.hover(css("h1"))  // The twin has no pointer, to raise a lit spot's tip.
  wait(2s)
  expect tab.stored(:tab, "choices") == twin.stored(:tab, "choices")
  if saved_actions(twin) == before {
    expect shown(tab) == shown(twin) and tab.count(css(".running")) == 0
    expect tab.stored(:tab, "match") == twin.stored(:tab, "match")
  } else {
    // A test's clock leaps in a page that comes back, so computer children aren't in step there.
    after = saved_actions(tab)
    expect after.size > before.size and after[..before.size] == before
  }

  twin.close()
}

test "whatever was left going on a visit, Back goes as a reload would" {
  set_time_limit(120s)
  tab = resume(deal(:cleo))
  tab.click(each("Run to the right side", "Pause", "Faster", "Finish early", "New match", "Rules"))
  open_again(tab)
  if each(false, true) { tab.click(css(".option:first-child")) }
  expect_as_reloaded(tab, () => tab.back())
}

fn press_any_button(tab: BrowserTab, edit dice: random.Rng) {
  labels = if tab.count(css("dialog")) > 0 {
    tab.texts(css("dialog button"))
  } else {
    buttons(tab).filter(label => tab.count(label) == 1)
  }

  tab.click(labels[dice.below(labels.size)])
}

test "whatever is done on each of two visits, Back and Forward go as a reload would" {
  set_time_limit(120s)
  seed = each(0, 2, 3, 5)
  var dice = random.new(seed)
  tab = resume([], people: Child.all[..seed], rounds: 3)
  open_again(tab)
  for crossing in 0..8 {
    for _ in 0..dice.below(5) {
      wait(500ms * dice.below(4))
      press_any_button(tab, edit dice)
    }

    expect_as_reloaded(tab, () => if crossing % 2 == 0 { tab.back() } else { tab.forward() })
  }
}

test "Finish early doesn't bring back a run from an earlier visit" {
  set_time_limit(120s)
  tab = resume(deal(:cleo))
  tab.click("Run to the right side")
  open_again(tab)
  choose(tab, "Stay at the swings")
  tab.back()
  for button in ["Finish early", "Keep playing"] { tab.click(button) }

  expect heading(tab) == "Cleo’s turn" and saved_actions(tab).last() == :move(:swings)
}

// A reload would lose this turn, so this also shows that the browser has kept the page.
test "Back doesn't take back a turn that couldn't be saved" {
  set_time_limit(120s)
  tab = five_people()
  tab.set_storage_full(true)
  choose(tab, "Stay at the tree")
  open_again(tab)
  expect heading(tab) == "Ada’s turn"
  tab.back()
  expect heading(tab) == "Bo’s turn"
}
