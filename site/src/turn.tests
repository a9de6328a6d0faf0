import test_tabs { BrowserTab, css, role, wait }
import ./contest { Contest, Setup }
import ./game { Action }
import ./helpers {
  agree, choose, cleo_left_out, deal, deal_with_truce, effects, five_people, go, heading, moments,
  moves, one_swap, one_swap_and_a_trick, open_match, options, quiet_round, random_match, repeated,
  resume, story, target,
}
import ./yard
import ./forecast

with test_tabs

test "a child in a corner can ask any of the other three, or stay" {
  tab = five_people()
  expect options(tab)
    == ["Ask Bo to swap", "Ask Cleo to swap", "Ask Dev to swap", "Stay at the tree"]
  expect effects(tab).map(effect => Text(effect.first_bytes(4))) == ["10 p", "15 p", "10 p", "Safe"]
}

test "a child who refuses can't be asked again that turn" {
  tab = five_people()
  choose(tab, "Ask Bo to swap")
  expect heading(tab) == "Bo, will you swap with Ada?"
  choose(tab, "Refuse")
  expect options(tab) == ["Ask Cleo to swap", "Ask Dev to swap", "Stay at the tree"]
}

test "a person with nobody left to ask stays put without a click" {
  tab = five_people()
  for name in ["Bo", "Cleo", "Dev"] {
    choose(tab, "Ask {name} to swap")
    choose(tab, "Refuse")
  }

  expect heading(tab) == "Bo’s turn"
}

test "an agreed swap is drawn, and a runner can be moved on the playground" {
  tab = five_people()
  choose(tab, "Ask Bo to swap")
  expect tab.count(css(".promise")) == 0
  choose(tab, "Accept")
  choose(tab, "Pass")
  expect tab.attribute(css(".promise.child-ada circle"), "cx") == "336"
  expect tab.attribute(css(".promise.child-bo circle"), "cx") == "-336"
  tab.click("Run to the top side. Keeps your promise to Bo.")
  wait(2s)
  expect tab.is_visible(role(:img, "Ada is at the top side")) and heading(tab) == "Bo’s turn"
}

test "a second click, just after the first, finds nothing to press" {
  tab = five_people()
  tab.click("Stay at the tree")
  wait(300ms)
  expect options(tab).is_empty()
  wait(1s)
  expect heading(tab) == "Bo’s turn" and options(tab).size == 4
}

test "the odds allow for the child who is lying in wait" {
  // Effie needs a three to reach the sandpit or the bench, and has one throw before Cleo arrives.
  tab = resume(one_swap() + moves([:swings, :tree]))
  expect effects(tab)[2] == "10 points each, 67% likely if you both run."
  choose(tab, "Ask Dev to swap")
  expect effects(tab)[0] == "10 points each, 67% likely if you both run."
}

// Opens a match in which the mover has thrown `roll`. The earlier throws were threes.
fn after_throw(actions: [Action], roll: Roll, rounds: Int = 15, later: Roll = 3) -> BrowserTab {
  turn = actions.count(action => action is :move(_))
  throws: List<Roll> = List.filled(turn, 3) + [roll] + List.filled(rounds * 5 - turn - 1, later)
  open_match(Contest { setup: Setup { people: Child.all, rounds }, throws, actions })
}

// The percentages on the buttons, in the order of the children who can be asked.
fn shown_odds(tab: BrowserTab) -> List<Text> {
  effects(tab)
    .flat_map(effect => effect.words().list().filter(word => word.has('%')).map(word => Text(word)))
}

test "the odds allow for a child who would pass one empty corner to spoil the swap" {
  tab = resume(cleo_left_out())
  expect effects(tab) == [
    "10 points each, 33% likely if you both run.",
    "10 points each, 22% likely if you both run.",
    "Safe, but it earns nothing.",
  ]
  choose(tab, "Ask Bo to swap")
  expect effects(tab)[0] == "10 points each, 33% likely if you both run."
}

test "the first turn's odds go by the die that's showing, and by no throw to come" {
  later = forecast.rolls[each(0..3)]
  expect shown_odds(after_throw([], 1, later: later)) == ["100%", "75%", "100%"]
  expect shown_odds(after_throw([], 2, later: later)) == ["100%", "93%", "100%"]
  expect shown_odds(after_throw([], 3, later: later)) == ["100%", "93%", "100%"]
}

test "the odds allow for another swap that's under way" {
  expect shown_odds(after_throw(deal(:cleo) + moves([:east]), 1)) == ["73%"]
}

test "the odds allow for the bell" {
  idle = repeated(8, moves(yard.corners) + moves([:middle]))
  tab = after_throw(idle + moves([:tree, :swings, :sandpit]), 1, rounds: 10)
  expect shown_odds(tab) == ["67%", "22%", "67%"]
}

test "the second runner is told what honesty and a trick would each bring" {
  tab = resume(one_swap() + deal(:bo) + moves([:north]))
  expect options(tab) == ["Run to the swings", "Stay at the tree"]
  expect effects(tab)
    == ["Keeps your promise to Ada.", "Breaks your promise, and takes 5 of Ada’s points."]
}

test "the child in the middle may wait there for points, or creep to the edge of the ring" {
  tab = resume(moves([:tree, :swings, :sandpit, :bench]))
  expect options(tab) == ["Stay at the middle"] and effects(tab) == ["Earns 2 points for waiting."]
  expect tab.count(css(".target")) == 5
  expect tab.is_visible("Run to the top of the ring. 3 steps from the tree and the swings.")
}

test "a person who is asked is shown the asker's record" {
  tab = resume(
    one_swap_and_a_trick() + moves([:sandpit, :bench, :middle, :swings]) + [Action.ask(:dev)]
  )
  expect tab.is_visible("Bo moves first, and so far has finished 1 swap and broken 1 promise.")
}

test "while a computer child thinks, the panel shows the order of turns and the swaps under way" {
  tab = resume(deal(:cleo) + moves([:east]), people: [:ada, :dev])
  expect tab.texts(css(".lineup [aria-current=true] strong")) == ["Bo"]
  expect tab.texts(css(".lineup small")) == ["person", "computer", "computer", "person", "computer"]
  expect tab.texts(css(".promises p"))
    == ["Ada and Cleo have promised to swap, for 15 points each."]
  expect tab.texts(css(".player .name")) == ["Ada 0", "Bo 0", "Cleo 0", "Dev 0", "Effie 10"]
  expect options(tab).is_empty() and tab.count(css(".target")) == 0
}

test "while a run is shown, the panel gives each swap that's under way once" {
  tab = resume(moves([:tree]) + deal(:dev) + moves([:west]) + deal(:ada))
  tab.click(css(target(:east)))
  expect tab.count(css(".running.child-cleo")) == 1
  expect tab.texts(css(".promises p")) == [
    "Ada and Cleo have promised to swap, for 15 points each.",
    "Bo and Dev have promised to swap, for 15 points each.",
  ]
}

test "while a run is shown in a quiet round, the panel says that there's no swap" {
  tab = resume(quiet_round()[..4])
  tab.click(css(target(:ring_north)))
  expect tab.count(css(".running.child-effie")) == 1
  expect tab.texts(css(".promises p")) == ["No swap is under way."]
}

test "a runner whose corner is taken is sent to the ring" {
  tab = resume(quiet_round() + deal(:bo))
  go(tab, [:north, :tree, :sandpit, :bench, :swings])
  expect tab.texts(css(".bubble.child-effie")) == ["My corner!"] and heading(tab) == "Ada’s turn"
  expect tab.texts(css(".hint")) == [
    "Every corner is taken, so head for the yellow ring and wait. "
      + "Go up to 3 steps, to any spot that’s lit.",
  ]
}

test "a runner's spots are lit only if that child is a person" {
  actions = deal(:bo) + moves([:north])
  expect resume(actions, people: [:bo]).count(css(".target")) > 0
  expect resume(actions, people: [:ada]).count(css(".target")) == 0
}

test "the panel gives the round, who is to act and how far they may go" {
  tab = resume(one_swap() + [Action.ask(:bo)])
  expect tab.is_visible("Round 3 of 15") and tab.texts(role(:status)).has("Over to you, Bo.")
  choose(tab, "Accept")
  expect tab.texts(role(:status)).has("Over to you, Effie.")
  choose(tab, "Pass")
  expect tab.texts(role(:status)).has("Over to you, Ada.")
  expect tab.texts(css(".hint")) == ["Go up to 3 steps, to any spot that’s lit."]
}

test "the die has as many pips as were thrown" {
  for roll in forecast.rolls {
    tab = resume([], roll: roll)
    expect (tab.attribute(css(".die path"), "d") else "").bytes.count(byte => byte == 'M') == roll
    expect tab.is_visible(role(:img, "Ada threw {roll}"))
  }
}

test "a child who doesn't trust you frowns on the button that asks them" {
  tab = resume(deal(:bo) + moves([:tree, :swings, :sandpit, :bench, :middle]))
  expect tab.count(css(".option .mouth-cross")) == 1
  expect tab.count(css(".option .child-bo .mouth-cross")) == 1
}

test "a lit spot lies over the spot that it names" {
  set_time_limit(120s)
  tab = resume(deal(:bo))
  style = tab.attribute("Run to the right side. Keeps your promise to Bo.", "style") else ""
  expect style.contains("left: 83.6%") and style.contains("top: 50%")

  upper = tab.attribute("Run to the top side. Keeps your promise to Bo.", "style") else ""
  expect upper.contains("left: 50%") and upper.contains("top: 16.4%")
}

// How many times the panel says that odds can fall.
fn cautions(tab: BrowserTab) -> Int {
  tab.texts(css(".turn")).join("").split_text("Odds can fall if another swap begins.").list().size
    - 1
}

test "whoever asks, answers, sells or buys is told once that odds can fall, and a runner isn't" {
  tab = resume([])
  for title in ["Ask Bo to swap", "Accept", "Offer a truce for 3", "Refuse"] {
    expect cautions(tab) == 1
    choose(tab, title)
  }

  expect options(tab).has("Run to the top side") and cautions(tab) == 0
}

test "a swap that's 100% likely comes with that caution, and another swap does spoil it" {
  throws: List<Roll> = [3, 3, 3, 1, 1, 1, 2, 1, 1, 3, 1, 3, 2]
  tab = open_match(Contest {
    setup: Setup { people: Child.all },
    throws: throws + List.filled(75 - throws.size, 3),
    actions: deal_with_truce(:bo, price: 1)
      + moves([:north, :tree, :sandpit, :bench, :ring_east, :swings]),
  })

  expect tab.attribute("Ask Dev to swap", "aria-description")
    == "10 points each, 100% likely if you both run."
  expect cautions(tab) == 1

  agree(tab, :dev)
  choose(tab, "Pass")
  go(tab, [:west])
  agree(tab, :ada)
  choose(tab, "Pass")
  go(tab, [:east, :west, :sandpit, :swings, :bench, :tree])
  expect story(tab)[0] == "Cleo reached the tree. That spoiled Dev and Bo’s swap!"
  expect tab.count(css(".marks")) == 0
}

test "all through random matches, the panel has the caution once if it gives odds, and otherwise not" {
  set_time_limit(120s)
  (seed, people) = each((0, 5), (1, 5), (2, 3))
  var whole = random_match(seed, 3)
  whole.setup.people = Child.all[..people]
  for moment in moments(whole) {
    tab = open_match(moment)
    expect cautions(tab) == if tab.has_text(css(".turn"), "%") { 1 } else { 0 }
    tab.close()
  }
}

test "on a wide screen, the tally stays still as the caution comes and goes" {
  set_time_limit(120s)
  tab = resume([])
  top = tab.bounding_box(css(".chalkboard")).y
  for title in ["Ask Bo to swap", "Accept", "Offer a truce for 3", "Refuse"] {
    choose(tab, title)
    expect tab.bounding_box(css(".chalkboard")).y == top
  }
}
