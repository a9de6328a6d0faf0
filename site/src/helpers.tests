import json
import random
import test_tabs { BrowserTab, css, open_blank_tab, open_tab, wait }
import ./contest { Contest, Setup }
import ./game { Action, Game }
import ./board { Board, Outcome, Price, Roll, Rounds, prices }
import ./yard { Spot }
import ./children { Child }
import ./tally { Tally }

// Opens a match in which every child is a person, so that a test decides all that happens.
pub fn five_people() -> BrowserTab {
  tab = open_tab("/")
  for child in Child.all { tab.click("Person plays {child.label}") }
  tab.click("Start the match")
  wait(1s)
  tab
}

// Opens a match that's under way, in which every throw is the same. Effie began in the middle.
pub fn resume(
  actions: [Action],
  people: [Child] = Child.all,
  rounds: Int = 15,
  roll: Roll = 3,
) -> BrowserTab {
  open_match(Contest {
    setup: Setup { people, rounds },
    throws: List.filled(rounds * 5, roll),
    actions,
  })
}

pub fn open_match(contest: Contest) -> BrowserTab {
  tab = open_tab("/")
  tab.store(:tab, "match", json.encode(contest))
  tab.reload()
  tab
}

pub fn saved_match(tab: BrowserTab) -> Contest {
  json.decode<Contest>(tab.stored(:tab, "match") else "")
}

// The game that `resume` would show.
pub fn game_after(actions: [Action], rounds: Int = 15) -> Game {
  var game = Game(:effie, rounds, 3)
  for action in actions { expect game.play(action, 3) }

  game
}

// Ada is to move, at the tree. Bo is at the swings, Cleo at the sandpit and Dev at the bench. Effie
// is in the middle, with ten points.
pub fn start(rounds: Rounds = 15) -> Board { Board(:effie, rounds, 3) }

pub fn play(edit board: Board, spots: [Spot]) {
  for to in spots { _ = board.move(to) }
}

// Accepting is listed twice, so that a person who picks at random says yes more often than no.
pub fn allowed_actions(game: Game) -> List<Action> {
  answers: List<Action> = [:accept, :accept, :refuse(:unsaid), :pass]
  offers =
    Child.all.map(child => Action.ask(child)) + prices.map(price => Action.offer_truce(price))
  (answers + offers + Spot.all.map(to => Action.move(to))).filter(action => game.allows(action))
}

// A whole match among five people who all pick at random.
pub fn random_match(seed: Int, rounds: Int) -> Contest {
  var dice = random.new(seed)
  var contest = Contest {
    setup: Setup { people: Child.all, in_middle: Child.all[dice.below(5)], rounds },
    throws: List.filled_by(rounds * 5, _ => 1 + dice.below(3)),
  }

  loop {
    choices = allowed_actions(contest.game())
    if choices.is_empty() { return contest }
    contest.actions.push(choices[dice.below(choices.size)])
  }
}

// The match as it stood before each of its actions.
pub fn moments(whole: Contest) -> List<Contest> {
  List.filled_by(whole.actions.size, done => Contest { ..whole, actions: whole.actions[..done] })
}

pub fn repeated(count: Int, round: List<Action>) -> List<Action> {
  List.filled(count, round).flat_map(actions => actions)
}

// The mover and `partner` agree a swap, and nobody offers them a truce.
pub fn deal(partner: Child, sellers: Int = 1) -> List<Action> {
  [Action.ask(partner), :accept] + List.filled(sellers, Action.pass)
}

// The mover and `partner` agree a swap, and buy a truce from the first seller.
pub fn deal_with_truce(partner: Child, price: Price = 3) -> List<Action> {
  [:ask(partner), :accept, :offer_truce(price), :accept, :accept]
}

// The four stay in their corners, and Effie goes to the top of the ring.
pub fn quiet_round() -> List<Action> { moves([:tree, :swings, :sandpit, :bench, :ring_north]) }

pub fn moves(spots: [Spot]) -> List<Action> { spots.map(to => Action.move(to)) }

// In two rounds Ada and Bo change places, while Effie waits in the middle and then creeps south.
pub fn one_swap() -> List<Action> {
  deal(:bo) + moves([
    :north, :tree, :sandpit, :bench, :middle, :swings, :tree, :sandpit, :bench, :ring_south,
  ])
}

// In the third round Ada sets out to swap back, and Bo stays at the tree.
pub fn one_swap_and_a_trick() -> List<Action> { one_swap() + deal(:bo) + moves([:north, :tree]) }

// Dev has broken a promise and left Cleo out on the top side, and it's Ada's turn at the sandpit.
pub fn cleo_left_out() -> List<Action> {
  deal(:cleo)
    + moves([:east])
    + deal(:dev)
    + moves([:west, :tree, :swings, :middle, :sandpit, :bench])
    + deal(:dev)
    + moves([:north, :swings, :middle])
}

// Ada is to run, from a crowd of four on the top side, and Dev is on the left side.
pub fn crowded_run() -> List<Action> {
  deal(:cleo) + moves([:north]) + deal(:dev) + moves([:north, :north, :west, :north])
}

pub type Screen =
  | lobby
  | offers
  | swap_answer
  | prices
  | prices_with_warning
  | askers_truce_answer
  | partners_truce_answer
  | short_run
  | computers_turn
  | results

// The `earlier` rounds, which leave everyone where they began, come before any turn that's shown.
pub fn open_screen(screen: Screen, earlier: List<Action> = []) -> BrowserTab {
  match screen {
    :lobby => open_tab("/")
    :offers => resume(earlier, rounds: 20)
    :swap_answer => resume(earlier + [:ask(:cleo)], rounds: 20)
    :prices => resume(earlier + [:ask(:bo), :accept])
    :prices_with_warning =>
      resume(earlier + [:ask(:dev), :accept], people: [:ada, :effie], rounds: 20)
    :askers_truce_answer => resume(earlier + [:ask(:bo), :accept, :offer_truce(3)])
    :partners_truce_answer =>
      resume(earlier + [:ask(:cleo), :accept, :offer_truce(5), :accept], rounds: 20)
    :short_run => resume(earlier + deal(:bo), roll: 1)
    :computers_turn => resume(earlier, people: [:bo, :dev])
    :results => resume(one_swap(), rounds: 2)
  }
}

pub fn break_promise(edit tally: Tally, breaker: Child, victim: Child) {
  tally.record(breaker, Outcome { deed: :broke(victim, 0), foiled: none, has_waited: false })
}

// Presses one of the turn's buttons, and waits until it has played out.
pub fn choose(tab: BrowserTab, title: Str) {
  tab.click(css(".option[aria-label='{title}']"))
  wait(10s)
}

pub fn agree(tab: BrowserTab, partner: Child) {
  choose(tab, "Ask {partner.label} to swap")
  choose(tab, "Accept")
}

pub fn sell(tab: BrowserTab, price: Int) {
  for title in ["Offer a truce for {price}", "Accept", "Accept"] { choose(tab, title) }
}

// Where each turn so far has ended.
pub fn moves_made(tab: BrowserTab) -> List<Spot> {
  saved_match(tab).actions.filter_map(action => if action is :move(to) { some(to) } else { none })
}

// Each mover in turn ends on one of these spots. One who can only stay put is left there by the
// page, and needs no press, but still has to be on the spot that's given.
pub fn go(tab: BrowserTab, spots: [Spot]) {
  first_turn = moves_made(tab).size
  for i, to in spots {
    if moves_made(tab).size == first_turn + i { press_move(tab, to) }
    expect moves_made(tab)[first_turn + i] == to
  }
}

fn press_move(tab: BrowserTab, to: Spot) {
  if options(tab).has("Stay at {to.label}") {
    choose(tab, "Stay at {to.label}")
  } else {
    tab.click(css(target(to)))
    wait(10s)
  }
}

// The buttons' labels, from a screen that writes them as [Send], [Bold, on] or [Label: its text].
pub fn buttons(tab: BrowserTab) -> List<Text> {
  screen = tab.screen()
  screen.split('[').list()[1..].map(rest => rest.cut(']').0.cut(':').0.replace(", on", ""))
}

// A second tab that starts from what the first has stored, as the first would if it were reloaded.
pub fn reloaded_copy(tab: BrowserTab) -> BrowserTab {
  twin = open_blank_tab()
  for key in tab.stored_keys(:tab) { twin.store(:tab, key, tab.stored(:tab, key)) }
  twin.visit("/")
  twin
}

// The selector for a lit spot.
pub fn target(to: Spot) -> Text {
  ".target:is([aria-label^='Run to {to.label}.'], [aria-label^='Stay at {to.label}.'])"
}

pub fn options(tab: BrowserTab) -> List<Text> { tab.texts(css(".option strong")) }
pub fn effects(tab: BrowserTab) -> List<Text> { tab.texts(css(".option small")) }
pub fn heading(tab: BrowserTab) -> Text { tab.texts(css(".turn h2")).join("") }
pub fn scores(tab: BrowserTab) -> List<Text> { tab.texts(css(".chalkboard .points")) }
pub fn story(tab: BrowserTab) -> List<Text> { tab.texts(css(".story p")) }
