import test_tabs { css, wait }
import ./helpers {
  choose, deal, deal_with_truce, moves, one_swap, one_swap_and_a_trick, resume, scores, story,
}

with test_tabs

test "the story tells of a swap and a trick, and both children have their say" {
  tab = resume(one_swap_and_a_trick())
  expect story(tab).reversed() == [
    "Playtime began.",
    "Bo accepted Ada’s offer.",
    "Ada ran to the top side, as promised.",
    "Bo reached the tree, as promised.",
    "Effie stayed at the middle, for 2 points.",
    "Ada and Bo swapped, for 10 points each.",
    "Effie ran to the bottom of the ring.",
    "Bo accepted Ada’s offer.",
    "Ada ran to the top side, as promised.",
    "Bo stayed at the tree, breaking a promise to Ada and taking 5 points.",
  ]
  expect tab.texts(css(".bubble.child-bo")) == ["Fooled you! +5"]
  expect tab.texts(css(".bubble.child-ada")) == ["You promised! −5"]
}

test "a trick takes no more than its victim has, and its button and its shout say how much" {
  others_stay = moves([:sandpit, :bench, :middle])
  ada_runs = moves([:north, :tree]) + others_stay + moves([:swings, :tree]) + others_stay

  // Ada's swap pays her 7 after its truce. The next time that she runs, Bo stays at the tree.
  tricked_once = deal_with_truce(:bo) + ada_runs + deal(:bo) + ada_runs
  tab = resume(tricked_once + deal(:bo) + moves([:north]))
  expect scores(tab) == ["2", "12", "0", "0", "24"]
  expect tab.attribute("Stay at the tree", "aria-description")
    == "Breaks your promise, and takes 2 of Ada’s points."
  choose(tab, "Stay at the tree")
  expect tab.texts(css(".bubble.child-bo")) == ["Fooled you! +2"]
  expect scores(tab) == ["0", "14", "0", "0", "24"]
}

test "the children shout an offer, a deal and a swap" {
  tab = resume([:ask(:bo)])
  expect tab.texts(css(".bubble.child-ada")) == ["Bo, swap with me?"]
  tab.click("Accept")
  expect tab.texts(css(".bubble.child-bo")) == ["Deal, Ada. Promise!"]

  swapped = resume(deal(:bo) + moves([:north, :tree, :sandpit, :bench, :middle, :swings]))
  expect swapped.texts(css(".bubble.child-ada")) == ["Made it! +10"]
  expect swapped.texts(css(".bubble.child-bo")) == ["Hooray! +10"]
}

test "a spoiled swap is nobody's fault" {
  tab = resume(
    one_swap() + moves([:swings, :tree]) + deal(:dev) + moves([:south, :sandpit, :bench])
  )
  expect story(tab)[0] == "Effie reached the bench. That spoiled Cleo and Dev’s swap!"
  expect tab.count(css(".marks")) == 0 and tab.count(css(".promise")) == 0
}

test "a computer child remembers a person's broken promise, and says so" {
  tab = resume(deal(:bo) + moves([:tree, :swings, :sandpit, :bench, :middle]), people: [:ada])
  tab.click("Ask Bo to swap")
  wait(10s)
  expect story(tab)[0] == "Bo refused Ada: too many broken promises."
  expect tab.texts(css(".bubble")) == ["No way. I remember!"]
  tab.click("Ask Dev to swap")
  wait(10s)
  expect story(tab)[0] == "Dev accepted Ada’s offer."
}
