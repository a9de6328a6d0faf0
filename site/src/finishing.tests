// Finishing early, as people do it on the page. Every throw is a three.
import test_tabs { BrowserTab, css, role, wait }
import ./advice
import ./chance { Chance, agreed_chance, swap_chance }
import ./children { Child, names }
import ./game { Action, Game }
import ./helpers {
  agree, choose, deal, deal_with_truce, effects, go, heading, moments, moves, moves_made,
  open_match, options, quiet_round, random_match, repeated, resume, saved_match, scores, sell,
  story,
}
import ./ending

with test_tabs

fn round_counter(tab: BrowserTab) -> Text { tab.texts(css(".round span")).join("") }

fn ask_to_finish(tab: BrowserTab, last: Int) {
  tab.click("Finish early")
  expect tab.has_text(css("dialog"), "Make round {last} the last?")
}

fn finish(tab: BrowserTab, last: Int) {
  ask_to_finish(tab, last)
  tab.click("Finish after round {last}")
  wait(1s)
}

test "declining changes nothing, and confirming shortens the match and its odds" {
  tab = resume([])
  expect effects(tab)[1] == "15 points each, 93% likely if you both run."
  (screen, saved) = (tab.screen(), saved_match(tab))
  ask_to_finish(tab, 2)
  expect not tab.has_text(css("dialog"), "100%")
  tab.click("Keep playing")
  expect round_counter(tab) == "Round 1 of 15"
    and tab.screen() == screen
    and saved_match(tab) == saved

  finish(tab, 2)
  expect round_counter(tab) == "Round 1 of 2" and not tab.is_visible("Finish early")
  expect effects(tab)[1] == "15 points each, 89% likely if you both run."
  expect tab.is_visible(role(:img, "Ada threw 3"))
}

test "the last round has no offers, the bell names a winner, and the next match is whole" {
  tab = resume([])
  finish(tab, 2)
  go(tab, [:tree, :swings, :sandpit, :bench, :middle])

  // With nobody to ask, the four have been left in their corners.
  expect heading(tab) == "Effie’s turn" and round_counter(tab) == "Round 2 of 2"
  go(tab, [:middle])
  expect tab.is_visible("Effie wins!") and scores(tab) == ["5", "5", "5", "5", "14"]
  tab.reload()
  tab.click("Again, with Effie in the middle")
  expect round_counter(tab) == "Round 1 of 15" and tab.is_visible("Finish early")
}

test "an offer stays open, and a reload keeps it, the length and the story" {
  tab = resume(quiet_round())
  choose(tab, "Ask Cleo to swap")
  expect effects(tab)[0] == "15 points each, 72% likely if you both run."
  finish(tab, 3)
  for _ in 0..2 {
    expect heading(tab) == "Cleo, will you swap with Ada?" and round_counter(tab) == "Round 2 of 3"
    expect effects(tab)[0] == "15 points each, 70% likely if you both run."
    expect story(tab) == [
      "We’re finishing early: round 3 will be the last.",
      "Effie ran to the top of the ring.",
      "Playtime began.",
    ]
    tab.reload()
  }
}

test "a swap and its truce carry on, and are paid before the bell" {
  tab = resume(quiet_round())
  agree(tab, :cleo)
  sell(tab, 3)
  go(tab, [:east, :swings, :tree])
  expect heading(tab) == "Dev’s turn"
  finish(tab, 3)
  go(tab, [:bench, :middle, :sandpit, :swings, :tree, :bench, :middle])
  expect tab.is_visible("Effie wins!") and scores(tab) == ["17", "5", "17", "5", "20"]
}

test "it's offered until it couldn't shorten the match" {
  tab = resume(repeated(7, quiet_round()) + quiet_round()[..4], rounds: 10)
  expect heading(tab) == "Effie’s turn" and round_counter(tab) == "Round 8 of 10"
  ask_to_finish(tab, 9)
  tab.click("Keep playing")
  go(tab, [:ring_north])
  expect round_counter(tab) == "Round 9 of 10" and not tab.is_visible("Finish early")
  go(tab, [:tree, :swings, :sandpit, :bench, :ring_north])
  expect round_counter(tab) == "Round 10 of 10" and not tab.is_visible("Finish early")
}

test "a paused match among computers stays paused, and then ends after ten turns" {
  tab = resume([], people: [])
  tab.click("Pause")
  finish(tab, 2)
  wait(1m)
  expect saved_match(tab).actions == [:finish_after(2)]
  tab.click("Carry on")
  wait(2m)
  expect tab.is_visible("Change players") and moves_made(tab).size == 10
}

// Cleo has a truce for her swap with Ada, who could need until round 4.
fn slow_sure_swap() -> List<Action> { moves([:tree, :swings]) + deal_with_truce(:ada) }

test "a swap that was given as 100% is left its time, and the match can't be shortened again" {
  tab = resume(slow_sure_swap())
  ask_to_finish(tab, 4)
  expect tab.has_text(css("dialog"), "A swap that’s 100% likely may need until then.")
  tab.click("Finish after round 4")
  wait(1s)

  // Cleo breaks her promise, so round 2 would now have done.
  go(tab, [:sandpit])
  expect round_counter(tab) == "Round 1 of 4" and not tab.is_visible("Finish early")
  expect not resume(slow_sure_swap(), rounds: 4).is_visible("Finish early")
}

test "a run that ends a round counts, if Finish early is pressed while it's being shown" {
  tab = resume(quiet_round()[..4])
  tab.click(css(helpers.target(:ring_north)))
  expect tab.count(css(".figure.running")) == 1
  ask_to_finish(tab, 3)
  expect round_counter(tab) == "Round 2 of 15" and tab.count(css(".figure.running")) == 0
  tab.click("Finish after round 3")
  wait(1m)
  expect saved_match(tab).actions == quiet_round() + [:finish_after(3)]
  expect round_counter(tab) == "Round 2 of 3" and options(tab).has("Ask Bo to swap")
}

test "it isn't offered during the run after which it would be too late" {
  tab = resume(quiet_round()[..4], rounds: 3)
  expect tab.is_visible("Finish early")
  tab.click(css(helpers.target(:ring_north)))
  expect tab.count(css(".figure.running")) == 1 and not tab.is_visible("Finish early")
}

test "it doesn't bring back a match that was left in mid-run" {
  tab = resume(quiet_round()[..4])
  tab.click(css(helpers.target(:ring_north)))
  for button in ["New match", "Leave it", "Start the match"] { tab.click(button) }

  finish(tab, 2)
  expect saved_match(tab).actions == [:finish_after(2)]
}

test "whenever it's pressed among computers, they wait, and the match ends with the round it named" {
  set_time_limit(120s)
  tab = resume([], people: [])
  tab.click("Faster")
  wait(700ms * each(1..=10))
  tab.click("Finish early")
  before = saved_match(tab)
  last = ending.last_round(before.game()) else panic("the match has only just begun")
  wait(1m)
  expect saved_match(tab) == before
  tab.click("Finish after round {last}")
  wait(2m)
  expect saved_match(tab).actions[..before.actions.size + 1]
    == before.actions + [:finish_after(last)]
  expect tab.is_visible("Change players") and moves_made(tab).size == last * 5
}

test "it works by keyboard on a phone, and the focus isn't lost when the button goes" {
  set_time_limit(120s)
  tab = resume([])
  tab.resize(360, 740)
  expect not tab.overflows_horizontally(css("html"))
  tab.focus("Faster")
  tab.press("tab")
  tab.press("enter")
  tab.press("escape")
  expect tab.is_focused("Finish early") and round_counter(tab) == "Round 1 of 15"
  tab.press("enter")
  expect tab.is_focused("Keep playing")
  tab.press("tab")
  tab.press("enter")
  wait(1s)
  expect round_counter(tab) == "Round 1 of 2" and tab.is_focused(css(".toolbar"))
}

// The question's sentences about odds that would fall.
fn warnings(tab: BrowserTab) -> List<Text> {
  sentences = tab.texts(css("dialog p")).join(" ").split_text(". ").list()
  sentences.filter(sentence => sentence.contains("fall")).map(sentence => Text(sentence))
}

test "the question gives both odds of a swap that's offered or agreed, until a truce makes it sure" {
  tab = resume(moves([:tree, :swings]))
  for title in ["Ask Ada to swap", "Accept"] {
    choose(tab, title)
    ask_to_finish(tab, 2)
    expect warnings(tab) == ["Ada and Cleo’s swap would fall from 52% to 33%"]
    tab.click("Keep playing")
    expect tab.has_text(css(".turn"), "52% likely")
  }

  sell(tab, 3)
  ask_to_finish(tab, 4)
  expect warnings(tab).is_empty()
}

test "the question names each of two swaps whose odds would fall" {
  tab = resume(moves([:tree]) + deal(:dev) + moves([:west]) + deal(:ada))
  ask_to_finish(tab, 2)
  expect warnings(tab) == [
    "Ada and Cleo’s swap would fall from 52% to 33%",
    "Bo and Dev’s swap would fall from 93% to 89%",
  ]
}

test "the question counts a truce once it's made, and not while it's only offered" {
  tab = resume(moves([:tree]) + deal(:dev) + moves([:west]))
  agree(tab, :ada)
  choose(tab, "Offer a truce for 3")
  ask_to_finish(tab, 2)
  expect warnings(tab) == [
    "Ada and Cleo’s swap would fall from 52% to 33%",
    "Bo and Dev’s swap would fall from 93% to 89%",
  ]
  tab.click("Keep playing")

  for _ in 0..2 { choose(tab, "Accept") }
  ask_to_finish(tab, 2)
  expect warnings(tab) == [
    "Ada and Cleo’s swap would fall from 93% to 33%",
    "Bo and Dev’s swap would fall from 93% to 89%",
  ]
}

test "the question names a swap that's only offered after one that's under way" {
  tab = resume(moves([:tree]) + deal(:dev) + moves([:west]) + [:ask(:ada)])
  ask_to_finish(tab, 2)
  expect warnings(tab) == [
    "Bo and Dev’s swap would fall from 93% to 89%",
    "Ada and Cleo’s swap would fall from 52% to 33%",
  ]
}

fn figure(chance: Chance) -> Text { advice.odds(chance).cut(' ').0 }

// The odds of each swap that's under way or offered, by its two children's names.
fn figures(game: Game) -> Map<Text, Text> {
  var found = Map<Text, Text>()
  for child in Child.all {
    promise = game.board.promise(child) else continue
    pair = Child.all.filter(other => other == child or other == promise.partner)
    found[names(pair)] = figure(agreed_chance(game.board, child))
  }

  if game.awaited is :swap_answer(asked) {
    pair = Child.all.filter(other => other == asked or other == game.board.mover())
    found[names(pair)] = figure(swap_chance(game.board, asked))
  }

  found
}

test "all through random matches, the question gives just the odds that confirming goes on to change" {
  set_time_limit(120s)
  for moment in moments(random_match(each(0..12), 5)) {
    before = figures(moment.game())
    if before.is_empty() or not ending.is_possible(moment.game()) { continue }

    tab = open_match(moment)
    tab.click("Finish early")
    said = warnings(tab)
    tab.click(css("dialog button", showing: "Finish after"))
    var changes = List<Text>()
    for pair, after in figures(saved_match(tab).game()) {
      if after != before[pair] {
        changes.push("{pair}’s swap would fall from {before[pair]} to {after}")
      }
    }

    expect said.sorted() == changes.sorted()
    tab.close()
  }
}
