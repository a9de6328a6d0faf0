import test_tabs { becomes_true, open_tab, role, wait }

with test_tabs

test "four children hold the corners, and the fifth is in the middle" {
  tab = open_tab("/")
  for place in [
    "Ada is at the tree",
    "Bo is at the swings",
    "Cleo is at the sandpit",
    "Dev is at the bench",
    "Effie is at the middle",
  ] {
    expect tab.is_visible(role(:img, place))
  }
}

test "the playground shows who will start in the middle" {
  tab = open_tab("/")
  tab.type("Starts in the middle", "Bo")
  expect tab.is_visible(role(:img, "Bo is at the middle"))
  expect tab.is_visible(role(:img, "Effie is at the bench"))
}

test "with nobody seated, the page plays all five" {
  tab = open_tab("/")
  tab.click("Computer plays Ada")
  tab.click("Watch them play")
  expect tab.is_visible(role(:img, "Ada is at the tree"))
  expect becomes_true(10s, () => not tab.is_visible(role(:img, "Ada is at the tree")))
}

test "the page waits for a person for as long as it takes" {
  tab = open_tab("/")
  tab.click("Start the match")
  wait(1s)
  before = tab.screen()
  wait(10m)
  expect tab.screen() == before and tab.is_visible(role(:img, "Ada is at the tree"))
}
