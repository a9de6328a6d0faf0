import test_tabs { css, open_tab, role, wait }
import ./helpers { choose, deal, five_people, heading, resume, saved_match }

with test_tabs

test "a reload keeps the match, the seats and an unanswered offer" {
  tab = five_people()
  choose(tab, "Stay at the tree")
  choose(tab, "Ask Dev to swap")
  before = tab.screen()
  tab.reload()
  wait(1m)
  expect heading(tab) == "Dev, will you swap with Bo?" and tab.screen() == before
}

test "a run that a reload cuts short is played again, with the same throw" {
  tab = resume(deal(:cleo))
  tab.click(css(".option.good"))
  wait(300ms)
  tab.reload()
  expect tab.is_visible(role(:img, "Ada is at the tree"))
    and tab.is_visible(role(:img, "Ada threw 3"))
}

test "a damaged match is dropped" {
  tab = open_tab("/")
  tab.store(:tab, "match", `{"setup":{},"throws":[]}`)
  tab.reload()
  expect tab.is_visible("Start the match")
}

test "a match can be played with no room to save it" {
  tab = five_people()
  tab.set_storage_full(true)
  choose(tab, "Stay at the tree")
  expect heading(tab) == "Bo’s turn"
}

test "a match's throws use every face of the die" {
  throws = saved_match(five_people()).throws
  expect [1, 2, 3].all(face => throws.count(roll => roll == face) >= 10)
}
