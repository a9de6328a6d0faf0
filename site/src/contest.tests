import ./forecast
import ./helpers { allowed_actions, deal, moves }

test "however erratically people play, the page acts legally and no promise has to be broken" (
  people: [Bool; 5],
  in_middle: Child,
  steps: [(u8, Roll); 60],
) {
  setup = Setup { people: Child.all.filter(child => people[Int(child)]), in_middle, rounds: 8 }
  var game = Game(in_middle, setup.rounds, 1)
  for (choice, roll) in steps {
    if game.board.is_over() { break }
    expect game.board.outcome(forecast.honest_move(game.board)).deed is not :broke(_, _)

    choices = allowed_actions(game)
    action = automatic_action(setup, game) else choices[Int(choice) % choices.size]
    expect game.play(action, roll)
  }
}

test "each turn gets its own throw, however many offers it has" {
  var contest = Contest { setup: Setup { rounds: 2 }, throws: [1, 2, 3, 1, 1, 1, 1, 1, 1, 1] }
  contest.actions = [:ask(:bo), :refuse(:unsaid), :ask(:dev), :accept, :pass]
  expect contest.game().board.roll == 1
  contest.actions.push(:move(:west))
  expect contest.game().board.roll == 2
  contest.actions.push(:move(:swings))
  expect contest.game().board.roll == 3
}

test "finishing early changes no throw" {
  var contest = Contest {
    setup: Setup { rounds: 3 },
    throws: List.filled_by(15, turn => 1 + turn % 3),
  }

  contest.actions = [:move(:tree), :finish_after(2)]
  expect contest.game().board.roll == 2
  contest.actions.push(:move(:swings))
  expect contest.game().board.roll == 3
}

test "a damaged match from before truces gets its passes, and is then cut off at the damage" {
  // The sandpit is Cleo's, so Bo can't have gone there.
  saved = Contest {
    setup: Setup { rounds: 2 },
    throws: List.filled(10, 3),
    actions: deal(:bo, sellers: 0) + moves([:north, :sandpit, :tree]),
    lacks_passes: true,
  }

  filled = saved.with_missing_passes()
  expect filled.actions == deal(:bo) + moves([:north, :sandpit, :tree]) and not filled.lacks_passes
  expect filled.before_damage().actions == deal(:bo) + moves([:north])
}
