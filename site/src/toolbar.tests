import test_tabs { css, role, wait }
import ./helpers { deal, heading, resume, saved_match }

with test_tabs

test "the computer children wait during a pause, the rules or a question" {
  set_time_limit(120s)
  for (stop, go) in [("Pause", "Carry on"), ("Rules", "Got it"), ("New match", "Keep playing")] {
    tab = resume([], people: [])
    tab.click(stop)
    wait(1m)
    tab.click(go)
    expect tab.texts(css(".story p")) == ["Playtime began."]
    wait(10s)
    expect tab.count(css(".story p")) > 1
    tab.close()
  }
}

test "Faster gets further in the same time" {
  set_time_limit(120s)
  (slow, fast) = (resume([], people: []), resume([], people: []))
  fast.click("Faster")
  wait(20s)
  expect fast.count(css(".story p")) > slow.count(css(".story p"))
}

test "a run that's abandoned leaves nothing behind in the next match" {
  tab = resume(deal(:cleo))
  tab.click(css(".option.good"))
  expect tab.count(css(".figure.running")) == 1
  tab.click("Pause")
  tab.click("New match")
  tab.click("Leave it")
  wait(300ms)
  expect tab.is_visible(role(:img, "Ada is at the tree"))
  tab.click("Start the match")
  wait(10s)
  expect saved_match(tab).actions.is_empty() and tab.count(css(".figure.running")) == 0
  expect tab.is_visible(role(:img, "Ada is at the tree")) and heading(tab) == "Ada’s turn"
  expect tab.count(css(".promise")) == 0 and tab.attribute("Pause", "aria-pressed") == "false"
}
