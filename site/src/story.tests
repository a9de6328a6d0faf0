import test_tabs { css, wait }
import ./helpers { deal, moves, one_swap, one_swap_and_a_trick, resume }

with test_tabs

test "the story tells of a swap and a trick, and both children have their say" {
  tab = resume(one_swap_and_a_trick())
  expect tab.texts(css(".story p")).reversed() == [
    "Playtime began.",
    "Bo accepted Ada’s offer.",
    "Ada ran to the top side, as promised.",
    "Bo reached the tree, as promised.",
    "Effie stayed at the middle, for 2 points.",
    "Ada and Bo swapped, for 10 points each.",
    "Effie ran to the bottom of the ring.",
    "Bo accepted Ada’s offer.",
    "Ada ran to the top side, as promised.",
    "Bo stayed at the tree, breaking a promise to Ada and taking 5 points.",
  ]
  expect tab.texts(css(".bubble.child-bo")) == ["Fooled you! +5"]
  expect tab.texts(css(".bubble.child-ada")) == ["You promised! −5"]
}

test "the children shout an offer, a deal and a swap" {
  tab = resume([:ask(:bo)])
  expect tab.texts(css(".bubble.child-ada")) == ["Bo, swap with me?"]
  tab.click("Accept")
  expect tab.texts(css(".bubble.child-bo")) == ["Deal, Ada. Promise!"]

  swapped = resume(deal(:bo) + moves([:north, :tree, :sandpit, :bench, :middle, :swings]))
  expect swapped.texts(css(".bubble.child-ada")) == ["Made it! +10"]
  expect swapped.texts(css(".bubble.child-bo")) == ["Hooray! +10"]
}

test "a spoiled swap is nobody's fault" {
  tab = resume(
    one_swap() + moves([:swings, :tree]) + deal(:dev) + moves([:south, :sandpit, :bench])
  )
  expect tab.texts(css(".story p"))[0]
    == "Effie reached the bench. That spoiled Cleo and Dev’s swap!"
  expect tab.count(css(".marks")) == 0 and tab.count(css(".promise")) == 0
}

test "a computer child remembers a person's broken promise, and says so" {
  tab = resume(deal(:bo) + moves([:tree, :swings, :sandpit, :bench, :middle]), people: [:ada])
  tab.click("Ask Bo to swap")
  wait(10s)
  expect tab.texts(css(".story p"))[0] == "Bo refused Ada: too many broken promises."
  expect tab.texts(css(".bubble")) == ["No way. I remember!"]
  tab.click("Ask Dev to swap")
  wait(10s)
  expect tab.texts(css(".story p"))[0] == "Dev accepted Ada’s offer."
}
