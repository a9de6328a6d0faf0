import test_tabs { BrowserTab, becomes_true, css, open_tab, role, wait }
import ./children { Child }
import ./forecast
import ./helpers { choose, five_people, go, one_swap, one_swap_and_a_trick, resume, scores }

with test_tabs

test "four children hold the corners, and the fifth is in the middle" {
  tab = open_tab("/")
  for place in [
    "Ada is at the tree",
    "Bo is at the swings",
    "Cleo is at the sandpit",
    "Dev is at the bench",
    "Effie is at the middle",
  ] {
    expect tab.is_visible(role(:img, place))
  }
}

test "the playground shows who will start in the middle" {
  tab = open_tab("/")
  tab.type("Starts in the middle", "Bo")
  expect tab.is_visible(role(:img, "Bo is at the middle"))
  expect tab.is_visible(role(:img, "Effie is at the bench"))
}

test "with nobody seated, the page plays all five" {
  tab = open_tab("/")
  tab.click("Computer plays Ada")
  tab.click("Watch them play")
  expect tab.is_visible(role(:img, "Ada is at the tree"))
  expect becomes_true(10s, () => not tab.is_visible(role(:img, "Ada is at the tree")))
}

test "the page waits for a person for as long as it takes" {
  tab = open_tab("/")
  tab.click("Start the match")
  wait(1s)
  before = tab.screen()
  wait(10m)
  expect tab.screen() == before and tab.is_visible(role(:img, "Ada is at the tree"))
}

test "README.md's first swap goes as it says, whatever the die shows" {
  set_time_limit(120s)
  tab = if each(false, true) { five_people() } else { resume([], roll: forecast.rolls[each(0..3)]) }
  for title in ["Ask Bo to swap", "Accept", "Pass", "Run to the top side"] { choose(tab, title) }

  go(tab, [:north])
  for title in [
    "Stay at the sandpit",
    "Stay at the bench",
    "Stay at the middle",
    "Run to the swings",
    "Run to the tree",
  ] {
    choose(tab, title)
  }

  expect scores(tab) == ["10", "10", "0", "0", "12"] and tab.is_visible("Finish early")
}

fn corners_are_unshared(tab: BrowserTab) -> Bool {
  ["tree", "swings", "sandpit", "bench"].all(
    corner => tab.count(css(".player[aria-label$='{corner}']")) <= 1
  )
}

test "two people play a whole match against three computer children" {
  set_time_limit(120s)
  tab = open_tab("/")
  tab.click("Person plays Effie")
  tab.click("10 rounds")
  tab.click("Start the match")
  expect tab.is_visible("Round 1 of 10")
  for _ in 0..100 {
    wait(30s)
    expect corners_are_unshared(tab)
    if tab.is_visible("Change players") { break }
    tab.click(css(".option:first-child"))
  }

  expect tab.is_visible("Change players")
}

test "a computer child's reply to an offer doesn't depend on who made it" {
  seatings: List<List<Child>> = [[:ada], []]
  for people in seatings {
    tab = resume([:ask(:bo)], people: people)
    expect becomes_true(3s, () => tab.is_visible("Bo accepted Ada’s offer."))
    tab.close()
  }
}

test "each child is drawn where it stands" {
  set_time_limit(120s)
  tab = resume(one_swap_and_a_trick())
  for (child, place) in [
    ("ada", "(0px, -314px)"), ("cleo", "(336px, 358px)"), ("effie", "(0px, 134px)"),
  ] {
    expect (tab.attribute(css(".player.child-{child}"), "style") else "").contains(place)
  }
}

test "the page fits a phone before, during and after a match" {
  set_time_limit(120s)
  for tab in [open_tab("/"), resume(one_swap_and_a_trick()), resume(one_swap(), rounds: 2)] {
    tab.resize(360, 740)
    expect not tab.overflows_horizontally(css("html"))
  }
}

test "random clicks and reloads break nothing" {
  set_time_limit(120s)
  tab = resume(one_swap())
  tab.run_random_steps(80)
  expect corners_are_unshared(tab) and tab.count(css(".player")) == 5
}
