// A match as the page runs it: who is a person, what the dice will show, and what has been done.
import json { Json }
import ./board { Roll, Rounds }
import ./children { Child, child_count }
import ./game { Action, Game }
import ./mind
import ./tally { Tally }

pub data Setup is Json {
  people: List<Child> = [:ada],
  in_middle: Child = :effie,
  rounds: Rounds = 15,
}

pub fn Setup.is_person(self, child: Child) -> Bool { @people.has(child) }

// There's a throw for each turn. They stay here, out of the children's sight, until they're due.
pub data Contest {
  setup: Setup,
  throws: List<Roll>,
  actions: List<Action> = [],
  // A match that was saved before there were truces has no passes, until it's been loaded.
  lacks_passes: Bool = false,
} where throws.size == setup.rounds * child_count

pub Contest is Json {
  is_saved = true
  version = 2

  fn upgrade(take old: ContestV1) -> Contest {
    Contest { setup: old.setup, throws: old.throws, actions: old.actions, lacks_passes: true }
  }
}

data ContestV1 { setup: Setup, throws: List<Roll>, actions: List<Action> = [] }
  where throws.size == setup.rounds * child_count

pub ContestV1 is Json

pub fn Contest.game(self) -> Game {
  // Each turn gets its own throw, and no offer or refusal can bring a better one.
  claim result.board.roll == @throws[result.board.turn % @throws.size]
  claim if result.is_shortened {
    result.board.rounds < @setup.rounds
  } else {
    result.board.rounds == @setup.rounds
  }

  var game = Game(@setup.in_middle, @setup.rounds, @throws[0])
  for action in @actions {
    if not game.play(action, @next_throw(game)) { panic("a match holds only legal actions") }
  }

  game
}

// In a match from before truces, every seller is taken to have passed wherever the asker went on to
// move. Any damage is left for `before_damage`.
pub fn Contest.with_missing_passes(take self) -> Contest {
  if not @lacks_passes { return self }

  var filled = Contest { ..self, actions: [], lacks_passes: false }
  var game = Game(@setup.in_middle, @setup.rounds, @throws[0])
  for action in @actions {
    while action is :move(_) and game.play(:pass, @next_throw(game)) { filled.actions.push(:pass) }

    _ = game.play(action, @next_throw(game))
    filled.actions.push(action)
  }

  filled
}

// The match as far as its first illegal action. An action doesn't name its child, so those that
// follow would be played for the wrong children.
pub fn Contest.before_damage(self) -> Contest {
  var sound = Contest { ..self, actions: [] }
  var game = Game(@setup.in_middle, @setup.rounds, @throws[0])
  for action in @actions {
    if not game.play(action, @next_throw(game)) { break }
    sound.actions.push(action)
  }

  sound
}

// A computer child's pass takes no time, so it's made along with the action before it.
pub fn Contest.with_computer_passes(take self) -> Contest {
  loop {
    game = @game()
    if game.awaited is not :seller(_) or automatic_action(@setup, game) != :pass { return self }
    @actions.push(:pass)
  }
}

// The last move has no throw after it, and is given the first again.
fn Contest.next_throw(self, game: Game) -> Roll { @throws[(game.board.turn + 1) % @throws.size] }

// Whether the page has to wait for a person. It doesn't if all that they can do is stay put.
pub fn needs_person(setup: Setup, game: Game) -> Bool {
  // Nobody gets the controls for a computer child.
  claim if result { setup.people.has(game.actor()) and not game.board.is_over() }

  if game.board.is_over() or not setup.is_person(game.actor()) { return false }
  can_ask = Child.all.any(child => game.can_ask(child))
  game.awaited != :mover or can_ask or not game.board.is_sitting(game.board.mover())
}

// What the page does by itself, or none if it has to wait.
pub fn automatic_action(setup: Setup, game: Game) -> Action? {
  // The lemmas below assume that this returns. It does, unless the stack or the tally overflows.
  claim terminates
  claim never panics except ["deep recursion", Tally.record_deed, Tally.record_truce, Tally.trust]

  claim if not game.board.is_over() and not setup.is_person(game.actor()) { result is not none }

  // The page never answers, promises or runs for a person.
  claim if setup.is_person(game.actor()) and result is some(action) {
    game.board.is_sitting(game.actor()) and action == :move(game.board.spot(game.actor()))
  }

  // It leaves a person in their corner only if they have no other choice.
  claim if setup.people.has(game.actor()) and result is some(action) {
    every choice: Action {
      choice == action or choice is :finish_after(_) or not game.allows(choice)
    }
  }

  // Only the people at the screen can finish a match early.
  claim result is not some(:finish_after(_))

  // A match can't stall: until the bell, the page either acts legally or asks a person.
  claim match result {
    some(action) => game.allows(action) and not needs_person(setup, game)
    none => game.board.is_over() or needs_person(setup, game)
  }

  if game.board.is_over() or needs_person(setup, game) { return none }
  if setup.is_person(game.actor()) { return :move(game.board.spot(game.actor())) }
  mind.decide(game)
}

// A computer child asks, answers and moves just the same, whichever of the others are people. The
// two games' stories may differ as well as their seats, since a story gives people away: only they
// refuse without a reason.
pub proof fn people_and_computers_are_treated_alike(
  setup: Setup,
  game: Game,
  other_setup: Setup,
  other: Game,
) {
  require not setup.people.has(game.actor()) and not other_setup.people.has(other.actor())
  require identical(game.board, other.board) and identical(game.tally, other.tally)
  require game.awaited == other.awaited and game.refusers == other.refusers
  claim automatic_action(setup, game) == automatic_action(other_setup, other)
}

// Two games with the same board and tally get the same answer, however else they differ.
pub proof fn answers_go_by_board_and_tally(setup: Setup, one: Game, other: Game, asked: Child) {
  require one.awaited == :swap_answer(asked) and other.awaited == :swap_answer(asked)
  require identical(one.board, other.board) and identical(one.tally, other.tally)
  claim automatic_action(setup, one) == automatic_action(setup, other)
}

// The same goes for offering a truce, and for answering one at the same price from the same seller.
pub proof fn truces_go_by_board_price_and_tally(setup: Setup, one: Game, other: Game) {
  require (one.awaited is :seller(_) | :truce_answer(_, _)) and one.awaited == other.awaited
  require identical(one.board, other.board) and identical(one.tally, other.tally)
  claim automatic_action(setup, one) == automatic_action(setup, other)
}
