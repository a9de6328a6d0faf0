import ./board
import ./helpers { deal, deal_with_truce, game_after, moves, quiet_round }
import ./yard

test "nobody moves or asks again while an offer waits for its answer" {
  var game = Game(:effie, 12, 2)
  expect not game.play(:accept, 1)
  expect game.play(:ask(:bo), 1) and game.actor() == :bo
  expect not game.play(:ask(:dev), 1) and not game.play(:move(:north), 1)
  expect game.play(:accept, 1) and game.play(:pass, 1) and game.actor() == :ada
  expect not game.play(:ask(:dev), 1)
  expect game.play(:move(:north), 1) and game.board.roll == 1
}

test "a refusal costs no mark, and stands until the turn is over" {
  var game = Game(:effie, 12, 2)
  expect game.play(:ask(:cleo), 1) and game.play(:refuse(:unsaid), 1)
  expect game.tally == Tally()
  expect not game.allows(:ask(:cleo)) and game.allows(:ask(:dev))
  expect game.play(:move(:tree), 1) and game.allows(:ask(:cleo))
}

test "the child in the middle can't be asked" {
  expect not Game(:effie, 12, 2).allows(:ask(:effie))
}

test "the asker can't move until each seller has been asked once, in turn order from the asker" {
  // Ada has run off to the ring, so she and Effie are both left out when Bo asks Cleo.
  var game = game_after(deal(:bo) + moves([:ring_north]) + [Action.ask(:cleo), :accept])
  (board, events) = (copy game.board, copy game.events)
  for seller in [Child.effie, :ada] {
    expect game.actor() == seller and not game.allows(:move(:east)) and not game.allows(:accept)
    expect game.play(:pass, 1)
  }

  expect game.actor() == :bo and game.allows(:move(:east)) and not game.allows(:pass)
  expect game.board == board and game.events == events and game.tally.broken_by(:effie) == 0
}

test "a runner who is out on the chalk isn't asked to sell a truce" {
  var game = game_after(deal(:cleo) + moves([:east]) + [Action.ask(:dev), :accept])
  expect game.actor() == :effie and game.play(:pass, 1) and game.actor() == :bo
}

test "either runner's refusal ends a truce's offer, changes nothing, and goes on to the next seller" {
  var game = game_after(deal(:bo) + moves([:ring_north]) + [Action.ask(:cleo), :accept])
  (before, tally) = (copy game.board, copy game.tally)
  expect game.play(:offer_truce(5), 1) and game.actor() == :bo
  expect not game.allows(:pass)
    and not game.allows(:offer_truce(1))
    and not game.allows(:move(:east))
  if each(false, true) { expect game.play(:accept, 1) and game.actor() == :cleo }
  expect game.play(:refuse(:unsaid), 1) and game.actor() == :ada
  expect game.board == before and game.tally == tally and game.refusers.is_empty()
}

test "once both accept, nobody else may offer, and the asker moves with the same throw" {
  var game = game_after(deal(:bo) + moves([:ring_north]))
  for action in deal_with_truce(:cleo, price: 5) { expect game.play(action, 1) }

  expect game.board.truce == Truce { seller: :effie, asker: :bo, partner: :cleo, price: 5 }
  expect game.actor() == :bo and not game.allows(:offer_truce(1)) and game.board.roll == 3
}

test "a match can be shortened once, to any round but the one that's under way" {
  var game = game_after(quiet_round() + quiet_round()[..each(0..5)], rounds: 6)
  expect [1, 2, 3, 4, 5, 6, 7].filter(last => game.allows(:finish_after(Rounds(last)))) == [3, 4, 5]
  expect game.play(:finish_after(5), 1) and game.board.rounds == 5
  expect not game.allows(:finish_after(4))
}

test "a shortened match goes on as one of that length, from any point in a bargain or a run" {
  actions = quiet_round()
    + deal_with_truce(:cleo)
    + moves([:east, :swings, :tree, :bench, :middle, :sandpit, :swings, :tree, :bench, :middle])
  at = each(5..15)
  shortened = game_after(actions[..at] + [Action.finish_after(3)] + actions[at..])
  short = game_after(actions, rounds: 3)
  expect shortened.board.is_over() and shortened.board == short.board
  expect shortened.tally == short.tally
  expect shortened.events.filter(event => event != :shortened(3)) == short.events
}

// A choice mostly follows any promise, since runners who wander would hardly ever finish a swap.
fn pick_action(game: Game, choice: u8) -> Action {
  if game.allows(:accept) {
    return if choice % 4 == 3 { :refuse(:unsaid) } else { :accept }
  }

  if game.awaited is :seller(_) {
    return if choice % 4 == 3 { :pass } else { :offer_truce(board.prices[choice % 4]) }
  }

  partner = Child.all[choice % 5]
  if game.allows(:ask(partner)) { return :ask(partner) }

  var moves = game.board.moves()
  expect not moves.is_empty()
  if choice % 4 != 3 {
    match game.board.promise(game.board.mover()) {
      some(promise) => moves.sort_by(to => yard.distance(to, promise.goal))
      none => moves.sort_by(to => not to.is_corner())
    }

    moves.truncate(1)
  }

  :move(moves[Int(choice / 4) % moves.size])
}

test "there is always a move, and the scores add up to what the story says" (
  steps: [(u8, Roll); 80],
) {
  var game = Game(:cleo, 99, 2)
  for (choice, roll) in steps { expect game.play(pick_action(game, choice), roll) }

  var scores = [0, 0, 10, 0, 0]
  for event in game.events {
    :moved(child, _, _, outcome) = event else continue
    if outcome.has_waited { scores[Int(child)] += 2 }
    if outcome.deed is :swapped(partner, points) {
      scores[Int(child)] += points
      scores[Int(partner)] += points
    }

    if outcome.deed is :broke(partner, taken) {
      scores[Int(child)] += taken
      scores[Int(partner)] -= taken
    }

    if outcome.truce_end is some(end) and end.fate == :paid {
      scores[Int(end.truce.asker)] -= end.truce.price
      scores[Int(end.truce.partner)] -= end.truce.price
      scores[Int(end.truce.seller)] += 2 * end.truce.price
    }
  }

  expect Child.all.map(child => game.board.score(child)) == scores
}
