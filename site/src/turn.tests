import test_tabs { css, role, wait }
import ./helpers { choose, effects, five_people, heading, options }

with test_tabs

test "a child in a corner can ask any of the other three, or stay" {
  tab = five_people()
  expect options(tab)
    == ["Ask Bo to swap", "Ask Cleo to swap", "Ask Dev to swap", "Stay at the tree"]
  expect effects(tab).map(effect => Text(effect.first_bytes(4))) == ["10 p", "15 p", "10 p", "Safe"]
}

test "a child who refuses can't be asked again that turn" {
  tab = five_people()
  choose(tab, "Ask Bo to swap")
  expect heading(tab) == "Bo, will you swap with Ada?"
  choose(tab, "Refuse")
  expect options(tab) == ["Ask Cleo to swap", "Ask Dev to swap", "Stay at the tree"]
}

test "a person with nobody left to ask stays put without a click" {
  tab = five_people()
  for name in ["Bo", "Cleo", "Dev"] {
    choose(tab, "Ask {name} to swap")
    choose(tab, "Refuse")
  }

  expect heading(tab) == "Bo’s turn"
}

test "an agreed swap is drawn, and a runner can be moved on the playground" {
  tab = five_people()
  choose(tab, "Ask Bo to swap")
  expect tab.count(css(".promise")) == 0
  choose(tab, "Accept")
  expect tab.attribute(css(".promise.child-ada circle"), "cx") == "336"
  expect tab.attribute(css(".promise.child-bo circle"), "cx") == "-336"
  tab.click("Run to the top side. Keeps your promise to Bo.")
  wait(2s)
  expect tab.is_visible(role(:img, "Ada is at the top side")) and heading(tab) == "Bo’s turn"
}

test "a second click, just after the first, finds nothing to press" {
  tab = five_people()
  tab.click("Stay at the tree")
  wait(300ms)
  expect options(tab).is_empty()
  wait(1s)
  expect heading(tab) == "Bo’s turn" and options(tab).size == 4
}
