// Truces, as people play them on the page. Every throw is a three.
import test_tabs { BrowserTab, css, role, wait }
import ./children { Child }
import ./helpers {
  agree, choose, deal, deal_with_truce, effects, go, heading, moves, options, quiet_round, resume,
  saved_match, scores, sell, story, target,
}

with test_tabs

fn hint(tab: BrowserTab) -> Text { tab.texts(css(".hint")).join("") }

fn shows_odds(tab: BrowserTab, bare: Int, guarded: Int) -> Bool {
  hint(tab).contains(" {bare}% likely without a truce, and {guarded}% with one.")
}

// How far Ada, Bo, Cleo and Dev trust Effie.
fn trust_in_effie(tab: BrowserTab) -> Text {
  tab.texts(css("tbody tr:nth-child(5) .trust")).join(" ")
}

const first_trust = "75% 75% 75% 75%"

test "a truce is offered, accepted and paid" {
  tab = resume(quiet_round())
  expect effects(tab)[1] == "15 points each, 72% likely if you both run."
  agree(tab, :cleo)
  expect heading(tab) == "Effie, will you offer a truce?" and tab.count(css(".target")) == 0
  expect hint(tab)
    == "If Ada and Cleo both run, their swap is 72% likely without a truce, and 100% with one. "
      + "You’d promise to keep out of the tree and the sandpit."
  expect options(tab)
    == ["Offer a truce for 1", "Offer a truce for 3", "Offer a truce for 5", "Pass"]
  expect effects(tab)[..3] == [2, 6, 10].map(pay => "Pays you {pay} if they finish.")
  choose(tab, "Offer a truce for 3")
  for runner in ["Ada", "Cleo"] {
    expect heading(tab) == "{runner}, will you buy Effie’s truce for 3?"
      and shows_odds(tab, 72, 100)
    expect effects(tab)[0] == "Costs you 3 of your 15 points, if the swap is completed."
    expect tab.count(css(".target")) == 0
    choose(tab, "Accept")
  }

  expect story(tab)[0] == "Effie sold Ada and Cleo a truce, for 3 points from each."
  expect scores(tab) == ["0", "0", "0", "0", "10"] and trust_in_effie(tab) == first_trust
  go(tab, [:east, :swings, :tree, :bench, :middle, :sandpit])
  expect scores(tab) == ["12", "0", "12", "0", "18"] and trust_in_effie(tab) == "85% 80% 85% 80%"
  expect saved_match(tab).game().tally.swaps_by(:effie) == 0
  expect story(tab)[0]
    == "Ada and Cleo swapped, for 15 points each. They each paid Effie 3 for the truce."
  expect tab.texts(css(".bubble")) == ["Made it! +12", "Hooray! +12", "Thanks! +6"]
}

test "a reload keeps a half-answered offer, and one refusal ends it" {
  tab = resume(quiet_round())
  agree(tab, :cleo)
  choose(tab, "Offer a truce for 5")
  choose(tab, "Accept")
  tab.reload()
  wait(1m)
  expect heading(tab) == "Cleo, will you buy Effie’s truce for 5?"
  choose(tab, "Refuse")
  expect heading(tab) == "Ada’s turn" and story(tab)[0] == "Cleo refused Effie’s truce for 5."
  go(tab, [:east, :swings, :tree, :bench, :middle, :sandpit])
  expect scores(tab) == ["15", "0", "15", "0", "12"] and trust_in_effie(tab) == first_trust
}

test "a seller is warned, breaks her truce, and gets a mark with each runner" {
  tab = resume(quiet_round())
  agree(tab, :bo)
  sell(tab, 3)
  go(tab, [:north, :tree, :sandpit, :bench])
  expect options(tab)[1] == "Run to the swings" and tab.texts(css(".target.bad")) == ["✗"]
  expect effects(tab)[1]
    == "The corner is yours. Spoils Ada and Bo’s swap. Breaks your truce, for two marks."
  expect tab.texts(css(".key")) == ["✗ breaks your truce, and ★ leaves it."]
  go(tab, [:swings])
  expect tab.is_visible(role(:img, "Effie is at the swings"))
  expect scores(tab) == ["0", "0", "0", "0", "10"] and trust_in_effie(tab) == "30% 30% 55% 55%"
  expect tab.count(css(".marks path")) == 2
  for runner in ["Ada", "Bo"] {
    expect tab.is_visible(role(:img, "Effie has broken 1 promise to {runner}"))
  }

  expect tab.texts(css(".story .bad")) == [
    "Effie reached the swings. That spoiled Ada and Bo’s swap! "
      + "Effie broke the truce, and gets a mark with each of them.",
  ]
  expect tab.texts(css(".bubble")) == ["What truce?", "You promised!"]
}

test "a truce lapses when a runner breaks the swap, and the seller is free at once" {
  tab = resume(quiet_round())
  agree(tab, :cleo)
  sell(tab, 3)
  go(tab, [:east, :swings, :sandpit])
  expect story(tab)[0]
    == "Cleo stayed at the sandpit, breaking a promise to Ada. "
      + "Effie’s truce lapsed, with no pay and no mark."
  go(tab, [:bench, :tree])
  expect tab.is_visible(role(:img, "Effie is at the tree"))
  expect scores(tab)[4] == "10" and trust_in_effie(tab) == first_trust
  expect tab.count(css(".marks path")) == 1
  expect tab.is_visible(role(:img, "Cleo has broken 1 promise to Ada"))
}

test "a seller can't sell a second truce, and leaves the first by taking another corner" {
  tab = resume(quiet_round())
  agree(tab, :cleo)
  sell(tab, 3)
  go(tab, [:east])
  agree(tab, :dev)
  expect heading(tab) == "Bo’s turn"
  go(tab, [:west, :tree, :south])
  expect options(tab)[0] == "Run to the swings" and tab.texts(css(target(:swings))) == ["★"]
  expect effects(tab)[0]
    == "The corner is yours. Spoils Dev and Bo’s swap. Leaves your truce, with no pay and no mark."
  go(tab, [:swings])
  expect story(tab)[0]
    == "Effie reached the swings. That spoiled Dev and Bo’s swap! "
      + "Effie left the truce, with no pay and no mark."
  go(tab, [:sandpit])
  expect scores(tab) == ["15", "0", "15", "0", "10"]
  expect tab.count(css(".marks")) == 0 and trust_in_effie(tab) == first_trust
}

test "the story tells of a truce that lapses at the bell, even if the last child stays put" {
  first = moves([:north, :swings, :tree, :bench, :ring_north])
  second = moves([:east, :swings, :tree, :bench, :ring_north])
  tab = resume(deal_with_truce(:cleo) + first + second, rounds: 2)
  expect story(tab)[0]
    == "Effie stayed at the top of the ring. Effie’s truce lapsed, with no pay and no mark."
  expect scores(tab) == ["0", "5", "5", "5", "10"] and trust_in_effie(tab) == first_trust
}

test "the sellers take turns, and each is shown what their own truce would do" {
  tab = resume([])
  agree(tab, :cleo)
  choose(tab, "Pass")
  go(tab, [:east])
  agree(tab, :dev)
  expect heading(tab) == "Effie, will you offer a truce?" and shows_odds(tab, 93, 93)
  choose(tab, "Pass")
  go(tab, [:west, :tree, :swings, :middle, :sandpit, :bench])
  agree(tab, :dev)
  choose(tab, "Pass")
  go(tab, [:north, :swings, :middle])
  agree(tab, :bo)
  expect heading(tab) == "Cleo, will you offer a truce?" and shows_odds(tab, 33, 100)

  (presses, is_sold): (List<Text>, Bool) = each(
    (["Offer a truce for 3", "Accept", "Accept"], true),
    (["Pass"], false),
    (["Offer a truce for 3", "Refuse"], false),
  )
  for title in presses { choose(tab, title) }

  if is_sold {
    expect heading(tab) == "Ada’s turn"
  } else {
    expect heading(tab) == "Effie, will you offer a truce?" and shows_odds(tab, 33, 33)
  }
}

test "a computer child won't buy a truce for a swap that's sure without one" {
  tab = resume([:ask(:bo), :accept], people: [:ada, :cleo, :dev, :effie])
  expect shows_odds(tab, 100, 100)
  choose(tab, "Offer a truce for 1")
  choose(tab, "Accept")
  expect story(tab)[0] == "Bo refused Effie’s truce for 1: the swap needs none."
  expect heading(tab) == "Ada’s turn" and tab.count(css(".truce")) == 0
}

const no_buyer = "No computer child will buy a truce for this swap, since it needs none."

test "the seller is told that computer Bo won't buy a needless truce, and keeps her choices" {
  is_bo_a_person = each(false, true)
  tab = resume([], people: Child.all.filter(child => child != :bo or is_bo_a_person))
  choose(tab, "Ask Bo to swap")
  if is_bo_a_person { choose(tab, "Accept") }
  expect heading(tab) == "Effie, will you offer a truce?"
  expect tab.is_visible(no_buyer) == not is_bo_a_person
  expect options(tab)
    == ["Offer a truce for 1", "Offer a truce for 3", "Offer a truce for 5", "Pass"]
}

test "she's told so if the asker is the computer, but not for a bystander, or a swap with a risk" {
  (computer, partner, is_told): (Child, Child, Bool) =
    each((:ada, :bo, true), (:dev, :bo, false), (:cleo, :cleo, false))
  tab = resume([:ask(partner), :accept], people: computer.others())
  expect heading(tab) == "Effie, will you offer a truce?" and tab.is_visible(no_buyer) == is_told
}

test "nor is she told so when it's her truce that would make the swap sure" {
  tab = resume(quiet_round() + [:ask(:cleo), :accept], people: [:effie])
  expect shows_odds(tab, 72, 100) and not tab.is_visible(no_buyer)
}

test "a computer child won't buy a truce from a cheat, and its partner isn't asked" {
  first_round = deal(:bo) + moves([:ring_north, :swings, :sandpit, :bench, :north])
  tab = resume(first_round + [:move(:ring_north), :ask(:cleo), :accept], people: [
    :ada, :cleo, :dev, :effie,
  ])
  expect heading(tab) == "Effie, will you offer a truce?" and shows_odds(tab, 22, 89)
  choose(tab, "Pass")
  expect heading(tab) == "Ada, will you offer a truce?"
  choose(tab, "Offer a truce for 1")
  expect story(tab).has("Bo refused Ada’s truce for 1: too many broken promises.")
  [:pass, :offer_truce(1), :refuse(:distrust), :move(_), ..] =
    saved_match(tab).actions[11..] else panic("Bo should move next")
}

test "a computer child offers a truce to two people" {
  tab = resume(quiet_round() + [:ask(:cleo)], people: [:ada, :cleo])
  choose(tab, "Accept")
  expect heading(tab).starts_with("Ada, will you buy Effie’s truce") and shows_odds(tab, 72, 100)
}

test "a truce shows on the playground with its price, for just as long as it stands" {
  tab = resume(quiet_round() + deal_with_truce(:bo, price: 5)[..4])
  expect tab.count(css(".truce")) == 0
  choose(tab, "Accept")
  expect tab.texts(css(".truce text")) == ["Effie’s truce: 5 each from Ada and Bo"]
  expect tab.is_visible(
    role(
      :img,
      "Effie has promised to keep out of the tree and the swings, for 5 each from Ada and Bo",
    )
  )
  expect tab.count(css(".truce circle[cy='-336']")) == 2
  go(tab, [:north, :tree, :sandpit, :bench, :middle])
  expect tab.count(css(".truce")) == 1
  go(tab, [:swings])
  expect tab.count(css(".truce")) == 0
}

test "a truce can be offered and bought by keyboard, on a phone" {
  set_time_limit(120s)
  tab = resume(quiet_round() + deal_with_truce(:cleo)[..2])
  tab.resize(360, 740)
  tab.focus("Offer a truce for 1")
  tab.press("tab")
  for title in ["Offer a truce for 3", "Accept", "Accept"] {
    expect tab.is_focused(title) and not tab.overflows_horizontally(css("html"))
    tab.press("enter")
    wait(1s)
    tab.press("tab")
  }

  expect saved_match(tab).actions == quiet_round() + deal_with_truce(:cleo)
  (words, placard) = (tab.bounding_box(css(".truce text")), tab.bounding_box(css(".truce rect")))
  expect placard.x < words.x and words.x + words.width < placard.x + placard.width
}

test "the children shout a truce's offer and each yes, and a buyer is shown the seller's record" {
  tab = resume(quiet_round())
  agree(tab, :cleo)
  choose(tab, "Offer a truce for 3")
  expect tab.texts(css(".bubble.child-effie")) == ["Truce, for 3 each?"]
  expect heading(tab) == "Ada, will you buy Effie’s truce for 3?"
  expect hint(tab).ends_with(" So far Effie has been paid for 0 truces and broken 0 promises.")
  choose(tab, "Accept")
  expect tab.texts(css(".bubble.child-ada")) == ["I’ll pay. Cleo?"]
  choose(tab, "Accept")
  expect tab.texts(css(".bubble.child-cleo")) == ["Done, Effie. Keep out!"]
}

test "a paid truce goes on the seller's record, and draws no friendship" {
  tab = resume(quiet_round() + deal_with_truce(:cleo))
  go(tab, [:east, :swings, :tree, :bench, :middle, :sandpit])
  expect tab.count(css(".bond")) == 1 and tab.is_visible(role(:img, "Ada and Cleo: allies"))
  agree(tab, :dev)
  choose(tab, "Offer a truce for 1")
  expect heading(tab) == "Bo, will you buy Effie’s truce for 1?"
  expect hint(tab).ends_with(" So far Effie has been paid for 1 truce and broken 0 promises.")
}
