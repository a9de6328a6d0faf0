import random
import test_tabs { BrowserTab, css, open_tab, role, wait }
import ./helpers {
  Screen, allowed_actions, buttons, choose, deal, five_people, heading, moves, open_match,
  open_screen, options, random_match, reloaded_copy, resume, saved_match, scores, story, target,
}

with test_tabs

test "a reload keeps the match, the seats and an unanswered offer" {
  tab = five_people()
  choose(tab, "Stay at the tree")
  choose(tab, "Ask Dev to swap")
  before = tab.screen()
  tab.reload()
  wait(1m)
  expect heading(tab) == "Dev, will you swap with Bo?" and tab.screen() == before
}

test "a run that a reload cuts short still counts" {
  tab = resume(deal(:cleo))
  tab.click(css(".option.good"))
  wait(300ms)
  tab.reload()
  expect tab.is_visible(role(:img, "Ada is at the right side")) and heading(tab) == "Bo’s turn"
}

test "a reload keeps the seats that were chosen for the next match" {
  tab = open_tab("/")
  tab.click("Person plays Bo")
  tab.reload()
  expect tab.attribute("Person plays Bo", "aria-pressed") == "true"
}

test "the seats and the speed outlast leaving a match and a reload, and the pause doesn't" {
  tab = five_people()
  for button in ["Pause", "Faster", "New match"] { tab.click(button) }
  expect tab.has_text(css("dialog"), "Leave this match?")
  expect tab.has_text(css("dialog"), "Its points and its tally will be rubbed out.")
  tab.click("Leave it")
  tab.reload()
  tab.click("Start the match")
  expect tab.texts(css(".lineup small")) == List.filled(5, "person")
  expect tab.attribute("Faster", "aria-pressed") == "true"
  expect tab.attribute("Pause", "aria-pressed") == "false"
}

test "a paused match stays paused after a reload" {
  tab = resume([], people: [])
  tab.click("Pause")
  tab.reload()
  wait(20s)
  expect saved_match(tab).actions.is_empty()
}

test "a saved match opens with each refusal's reason as it was given, whatever the odds are now" {
  tab = open_tab("/")
  seats = `"setup":{"people":["ada"],"in_middle":"effie","rounds":2}`
  actions = `"actions":[{"ask":"bo"},{"refuse":"danger"}]`
  tab.store(:tab, "match", "\{{seats},\"throws\":[3,3,3,3,3,3,3,3,3,3],{actions}}")
  tab.reload()
  expect story(tab) == ["Bo refused Ada: it’s too risky.", "Playtime began."]
}

// The page wrote this before there were truces, but for who is a person. Two children were left out
// when its last swap was agreed.
const match_from_before_truces = [
  `{"setup":{"people":["bo"],"in_middle":"dev","rounds":6},`,
  `"throws":[3,3,3,1,1,1,1,3,3,3,1,1,3,3,3,1,3,1,2,1,3,1,1,1,3,2,3,1,1,2],"actions":[`,
  `{"ask":"cleo"},"accept",{"move":"east"},{"ask":"effie"},"accept",{"move":"west"},`,
  `{"move":"tree"},{"move":"middle"},{"move":"south"},{"move":"sandpit"},{"move":"bench"},`,
  `{"ask":"ada"},"accept",{"move":"east"},{"move":"north"},{"move":"swings"},{"move":"sandpit"},`,
  `{"move":"bench"},{"move":"tree"},{"move":"lane_north"},{"move":"swings"},{"move":"sandpit"},`,
  `{"move":"bench"},{"move":"tree"},{"move":"ring_north"},{"move":"swings"},{"ask":"bo"},"accept",`,
  `{"move":"south"},{"move":"bench"},{"ask":"effie"},"accept",{"move":"north"},`,
  `{"move":"lane_north"},{"move":"tree"},{"move":"swings"}]}`,
].join("")

test "a match that was saved before truces opens with the same places, points and tally" {
  tab = open_tab("/")
  tab.store(:tab, "match", match_from_before_truces)

  // The second time, it's read as this page has saved it.
  for _ in 0..2 {
    tab.reload()
    for i, place in ["the swings", "the bench", "the top side", "the top lane", "the tree"] {
      expect tab.is_visible(role(:img, "{Child.all[i].label} is at {place}"))
    }

    expect heading(tab) == "Bo’s turn" and scores(tab) == ["15", "20", "10", "12", "15"]
    expect tab.texts(css(".trust")).chunks(4).map(row => row.join(" ")) == [
      "70% 50% 70% 70%", "45% 70% 70% 75%", "85% 80% 80% 80%", "75% 75% 75% 75%", "80% 85% 80% 80%",
    ]
    expect tab.count(css(".marks path")) == 2
  }
}

// The page wrote this before a match could be finished early.
const match_from_before_finishing = [
  `{"stet_version":2,"setup":{"people":["ada","bo","cleo","dev","effie"],"in_middle":"effie",`,
  `"rounds":4},"throws":[3,3,3,3,3,3,3,3,3,3,3,3,3,3,3,3,3,3,3,3],"actions":[{"move":"tree"},`,
  `{"move":"swings"},{"move":"sandpit"},{"move":"bench"},{"move":"ring_north"},{"ask":"cleo"},`,
  `"accept",{"offer_truce":3},"accept","accept",{"move":"east"},{"move":"swings"},{"move":"tree"}],`,
  `"lacks_passes":false}`,
].join("")

test "a match that was saved before Finish early opens, and can be finished early" {
  tab = open_tab("/")
  tab.store(:tab, "match", match_from_before_finishing)
  tab.reload()
  expect heading(tab) == "Dev’s turn"
    and tab.is_visible("Round 2 of 4")
    and tab.count(css(".truce")) == 1
  tab.click("Finish early")
  tab.click("Finish after round 3")
  expect tab.is_visible("Round 2 of 3")
}

test "a damaged match is dropped" {
  tab = open_tab("/")
  tab.store(:tab, "match", `{"setup":{},"throws":[]}`)
  tab.reload()
  expect tab.is_visible("Start the match")
}

test "an action in a saved match that the rules don't allow is dropped, with those after it" {
  tab = resume([:move(:swings), :accept, :move(:tree)])
  expect tab.is_visible(role(:img, "Ada is at the tree")) and heading(tab) == "Ada’s turn"
}

test "a damaged move doesn't get its child blamed for the next child's" {
  // Ada ran to the top side, and then Bo ran to the tree.
  tab = resume(deal(:bo) + moves([:sandpit, :tree]))
  expect tab.count(css(".marks")) == 0 and heading(tab) == "Ada’s turn"
}

test "a match can be played with no room to save it" {
  tab = five_people()
  tab.set_storage_full(true)
  choose(tab, "Stay at the tree")
  expect heading(tab) == "Bo’s turn"
}

test "the players are told when a turn can't be saved" {
  tab = five_people()
  choose(tab, "Stay at the tree")
  expect tab.texts(role(:alert)).is_empty()
  tab.set_storage_full(true)
  choose(tab, "Stay at the swings")
  expect tab.texts(role(:alert)).any(alert => alert.contains("couldn't be saved"))
}

test "a match's throws use every face of the die" {
  throws = saved_match(five_people()).throws
  expect [1, 2, 3].all(face => throws.count(roll => roll == face) >= 10)
}

test "nothing can be pressed while a run is being shown" {
  tab = resume(deal(:cleo))
  expect tab.count(css(".target")) > 0
  tab.click("Run to the right side. Keeps your promise to Cleo.")
  wait(450ms)
  expect tab.count(css(".running")) == 1
    and options(tab).is_empty()
    and tab.count(css(".target")) == 0
}

// The control that a person presses for an action.
fn control(game: Game, action: Action) -> Text {
  match action {
    :ask(partner) => "Ask {partner.label} to swap"
    :accept => "Accept"
    :refuse(_) => "Refuse"
    :offer_truce(price) => "Offer a truce for {price}"
    :pass => "Pass"
    :finish_after(_) => "Finish early"
    :move(to) if game.board.is_sitting(game.actor()) => "Stay at {to.label}"
    :move(to) => css(target(to))
  }
}

fn expect_shown(tab: BrowserTab, game: Game) {
  expect scores(tab) == Child.all.map(child => "{game.board.score(child)}")
  expect tab.texts(css(".player .name"))
    == Child.all.map(child => "{child.label} {game.board.score(child)}")
  expect tab.texts(css(".trust"))
    == Child.all.flat_map(child => child.others().map(judge => "{game.tally.trust(judge, child)}%"))
  expect tab.count(css(".marks path")) == Child.all.sum(child => game.tally.broken_by(child))
  for child in Child.all {
    expect tab.is_visible(role(:img, "{child.label} is at {game.board.spot(child).label}"))
  }
}

test "wherever a saved match is damaged, it goes on from the last action before the damage" {
  set_time_limit(120s)
  seed = each(0..12)
  var dice = random.new(seed), damaged = random_match(seed, 3)
  at = dice.below(damaged.actions.size)
  var sound = Contest { ..damaged, actions: damaged.actions[..at] }
  strays = damaged.actions.filter(action => not sound.game().allows(action))
  damaged.actions[at] = strays[dice.below(strays.size)]

  tab = open_match(damaged)
  expect tab.screen() == open_match(sound).screen()

  next = allowed_actions(sound.game())[0]
  if needs_person(sound.setup, sound.game()) { tab.click(control(sound.game(), next)) }
  sound.actions.push(next)
  while automatic_action(sound.setup, sound.game()) is some(action) { sound.actions.push(action) }
  wait(30s)
  expect saved_match(tab) == sound
  expect_shown(tab, sound.game())
}

test "whichever button is pressed, a reload straight afterward changes nothing that follows" {
  set_time_limit(120s)
  screen = Screen.all[each(0..Screen.all.size)]
  var tab = open_screen(screen)
  for button in buttons(tab) {
    tab.click(button)
    tab.press("escape")  // An open dialog isn't worth keeping.
    twin = reloaded_copy(tab)
    wait(3s)
    expect twin.screen() == tab.screen()
    twin.close()
    tab.close()
    tab = open_screen(screen)
  }
}

type Interruption = nothing | reload | pause

test "whoever is seated, the page plays a match just as the rules do, through reloads and pauses" {
  set_time_limit(120s)
  people_count = each(0..=child_count)
  var dice = random.new(people_count)
  var children: List<Child> = Child.all
  dice.shuffle(edit children)
  seats = Setup { people: children[..people_count], in_middle: Child.all[dice.below(5)], rounds: 4 }
  var model = Contest { setup: seats, throws: List.filled_by(20, _ => 1 + dice.below(3)) }
  tab = open_match(model)
  loop {
    while automatic_action(seats, model.game()) is some(action) { model.actions.push(action) }
    wait(5m)
    expected = model.game()
    expect saved_match(tab) == model
    expect_shown(tab, expected)
    if expected.board.is_over() { break }

    choices = allowed_actions(expected)
    action = choices[dice.below(choices.size)]
    tab.click(control(expected, action))
    model.actions.push(action)

    // By now the longest run is over, and a computer child may be thinking or running.
    wait(800ms)
    match Interruption.all[dice.below(3)] {
      :nothing => {}
      :reload => tab.reload()
      :pause => if tab.is_visible("Pause") {
        tab.click("Pause")
        wait(1m)
        if tab.is_visible("Pause") { tab.click("Pause") }
      }
    }
  }
}

test "a computer child's pass takes no time and isn't announced, even in a pause" {
  tab = resume([:ask(:bo)], people: [:ada, :bo])
  tab.click("Pause")
  tab.click("Accept")
  expect heading(tab) == "Ada’s turn" and saved_match(tab).actions == deal(:bo)
  expect story(tab) == ["Bo accepted Ada’s offer.", "Playtime began."]
  expect tab.texts(css(".bubble")) == ["Deal, Ada. Promise!"]
}

test "a match that was saved before truces, just as a swap was agreed, waits for the seller" {
  (people, next) =
    each((`["ada","effie"]`, "Effie, will you offer a truce?"), (`["ada"]`, "Ada’s turn"))
  tab = open_tab("/")
  rest = `"throws":[3,3,3,3,3,3,3,3,3,3],"actions":[{"ask":"bo"},"accept"]`
  tab.store(:tab, "match", "\{\"setup\":\{\"people\":{people},\"rounds\":2},{rest}}")
  tab.reload()
  expect heading(tab) == next
}

test "a new match that has lost a pass is damaged, and isn't taken for an old one" {
  tab = resume([:ask(:bo), :accept, :move(:north)])
  expect heading(tab) == "Effie, will you offer a truce?" and tab.count(css(".target")) == 0
}
