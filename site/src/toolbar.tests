import test_tabs { css, open_tab, role, wait }
import ./helpers { deal, heading, resume, saved_match, story }

with test_tabs

test "the computer children wait during a pause, the rules or a question" {
  set_time_limit(120s)
  for (stop, go) in [
    ("Pause", "Carry on"), ("Rules", "Got it"), ("New match", "Keep playing"),
    ("Finish early", "Keep playing"),
  ] {
    tab = resume([], people: [])
    tab.click(stop)
    wait(1m)
    tab.click(go)
    expect story(tab) == ["Playtime began."]
    wait(10s)
    expect story(tab).size > 1
    tab.close()
  }
}

test "the Rules give each figure in its place" {
  tab = resume([])
  tab.click("Rules")
  for words in [
    "10 points apiece, or 15 for opposite corners",
    "take up to 5 of their points",
    "middle pays 2 points a turn",
    "Trust starts at 75%. A swap adds 10 with your partner and 5 with the rest, up to 95.",
    "takes 35 with its victim and 10 with the rest",
    "starts with 10 points. At the bell, a corner is worth 5,",
    "for 1, 3 or 5 points from each runner",
  ] {
    expect tab.has_text(role(:dialog), words)
  }
}

test "the Rules say what the odds suppose" {
  tab = resume([])
  tab.click("Rules")
  for words in [
    "odds are the worst case",
    "you both run as fast as the die allows",
    "every other child makes whichever move hurts your swap most, without knowing the throws to come",
    "nobody breaks a promise, and that no other swap begins",
    "a truce that’s already made is kept, and an offer to swap is shown without a truce of its own",
  ] {
    expect tab.has_text(role(:dialog), words)
  }
}

test "a match lasts as long as its tab, as the Rules say" {
  tab = resume(deal(:bo))
  tab.reload()
  expect tab.count(css(".promise")) == 2
  tab.click("Rules")
  expect tab.has_text(role(:dialog), "a reload keeps it, and closing the tab ends it")
  tab.close()
  expect open_tab("/").is_visible("Start the match")
}

test "Faster gets further in the same time" {
  set_time_limit(120s)
  (slow, fast) = (resume([], people: []), resume([], people: []))
  fast.click("Faster")
  wait(20s)
  expect story(fast).size > story(slow).size
}

test "a run that's abandoned leaves nothing behind in the next match" {
  tab = resume(deal(:cleo))
  tab.click(css(".option.good"))
  expect tab.count(css(".figure.running")) == 1
  tab.click("Pause")
  tab.click("New match")
  tab.click("Leave it")
  wait(300ms)
  expect tab.is_visible(role(:img, "Ada is at the tree"))
  tab.click("Start the match")
  wait(10s)
  expect saved_match(tab).actions.is_empty() and tab.count(css(".figure.running")) == 0
  expect tab.is_visible(role(:img, "Ada is at the tree")) and heading(tab) == "Ada’s turn"
  expect tab.count(css(".promise")) == 0 and tab.attribute("Pause", "aria-pressed") == "false"
}

test "the Rules explain finishing early" {
  tab = resume([])
  tab.click("Rules")
  for words in [
    "makes the next round the last",
    "once a match, on anyone’s turn, and can’t be undone",
    "needs longer to stay 100%, finishing early waits just that long",
  ] {
    expect tab.has_text(role(:dialog), words)
  }
}
