import ./chance { swap_chance }
import ./game { Action }
import ./helpers { deal, deal_with_truce, game_after, moments, moves, quiet_round, random_match }
import ./yard

fn named(actions: [Action], rounds: Int = 15) -> Int? {
  last_round(game_after(actions, rounds: rounds))
}

test "with no swap to wait for, the next round is the last, if that's any sooner" {
  expect named([]) == 2 and named(moves(yard.corners)) == 2 and named(quiet_round()) == 3
  expect named([], rounds: 3) == 2 and named([], rounds: 2) is none and named([], rounds: 1) is none
  expect named(quiet_round(), rounds: 1) is none and named([:finish_after(9)]) is none
}

// Ada, who moves next in round 2, could need three turns to reach the sandpit.
fn cleo_to_ask() -> List<Action> { moves([:tree, :swings]) }

test "a sure swap gets the rounds that the slowest throws would need, and a risky one gets none" {
  expect named(cleo_to_ask() + deal_with_truce(:ada)) == 4
  expect named(cleo_to_ask() + deal_with_truce(:bo)) == 3
  expect named(cleo_to_ask() + deal_with_truce(:dev)) == 2
  expect named(cleo_to_ask() + deal(:ada)) == 2
}

test "a sure swap is waited for on anyone's turn, and only until it's nearly done" {
  set_out = cleo_to_ask() + deal_with_truce(:ada) + moves([:north, :bench])
  expect named(set_out) == 4
  expect named(set_out + moves([:middle, :sandpit])) == 3
}

test "a truce that would make a swap sure counts from when it's offered, until it's refused" {
  agreed = cleo_to_ask() + [Action.ask(:ada), :accept]
  expect named(agreed) == 2
  expect named(agreed + [Action.offer_truce(1)]) == 4
  expect named(agreed + [Action.offer_truce(1), :accept]) == 4
  expect named(agreed + [Action.offer_truce(1), :refuse(:unsaid)]) == 2
}

test "an offer that was made at 100% is still 100% when it's answered" {
  var game = Game(:bo, 15, 3)
  for action in moves([:tree, :middle, :swings, :sandpit]) { expect game.play(action, 3) }

  expect last_round(game) == 2 and swap_chance(game.board, :ada) == certain
  expect game.play(:ask(:ada), 3) and last_round(game) == 3
  expect swap_chance(game.board.ending_after(2), :ada) < certain
  expect game.play(:finish_after(3), 3) and swap_chance(game.board, :ada) == certain
}

test "a match can't be shortened if a sure swap needs all that's left of it" {
  actions = cleo_to_ask() + deal_with_truce(:ada)
  expect not is_possible(game_after(actions, rounds: 4)) and named(actions, rounds: 4) is none
  expect is_possible(game_after(actions, rounds: 5)) and named(actions, rounds: 5) == 4
  expect not is_possible(game_after([:finish_after(9)]))
}

test "all through random matches, finishing early is possible just when there's a round to name" {
  set_time_limit(120s)
  var notices = Set<Int>()
  for seed in 0..60 {
    whole = random_match(seed, 6)
    for moment in moments(whole) + [whole] {
      game = moment.game()
      last = last_round(game)
      expect is_possible(game) == (last is not none)
      if last is some(round) { notices.add(round - game.board.round()) }
    }
  }

  expect notices.size == 3 and [1, 2, 3].all(rounds => notices.has(rounds))
}
