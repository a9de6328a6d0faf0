import ./game { Action }
import ./helpers { deal, deal_with_truce, game_after, moves, one_swap, quiet_round }

fn told(actions: [Action], to: Spot) -> Text {
  Advice { title, effect, badge, tone, .. } = advise(game_after(actions).board, to)
  "{title}. {effect} [{badge}] {tone.name}"
}

test "a runner is told what keeps a promise, what completes it and what breaks it" {
  expect told(deal(:bo), :north) == "Run to the top side. Keeps your promise to Bo. [✓] good"
  expect told(deal(:bo), :tree)
    == "Stay at the tree. Breaks your promise to Bo, for no points. [✗] bad"
  expect told(deal(:bo) + moves([:north, :tree, :sandpit, :bench, :middle]), :swings)
    == "Run to the swings. Completes the swap: 10 points each for you and Bo. [+10] good"
  expect told(one_swap() + deal(:bo) + moves([:north]), :tree)
    == "Stay at the tree. Breaks your promise, and takes 5 of Ada’s points. [✗ +5] bad"
}

test "the child who's left out is told the way to an empty corner, and whose swap it would spoil" {
  // Dev has reached Cleo's corner, and only the bench is empty.
  actions = one_swap() + moves([:swings, :tree]) + deal(:dev) + moves([:south, :sandpit])
  expect told(actions, :lane_south) == "Run to the bottom lane. 2 steps from the bench. [] neutral"
  expect told(actions, :middle) == "Run to the middle. Earns 2 points for waiting. [+2] neutral"
  expect told(actions, :bench)
    == "Run to the bench. The corner is yours. Spoils Cleo and Dev’s swap. [★] neutral"
  expect main_moves(game_after(actions).board) == [:bench, :middle]
}

test "a runner is told what a truce will cost, and what would end it" {
  sold = quiet_round() + deal_with_truce(:bo, price: 1)
  expect told(sold, :north) == "Run to the top side. Keeps your promise to Bo. [✓] good"
  expect told(sold, :tree)
    == "Stay at the tree. Breaks your promise to Bo, for no points. The truce lapses. [✗] bad"
  expect told(sold + moves([:north, :tree, :sandpit, :bench, :middle]), :swings)
    == "Run to the swings. Completes the swap: 10 points each for you and Bo. "
      + "You each pay Effie 1 for the truce. [+9] good"
}

test "a seller's first button keeps the truce, though its corner is in reach" {
  actions = quiet_round() + deal_with_truce(:bo) + moves([:north, :tree, :sandpit, :bench])
  expect main_moves(game_after(actions).board) == [:middle, :swings]
  expect told(actions, :middle) == "Run to the middle. Earns 2 points for waiting. [+2] neutral"
}

expect odds(0).starts_with("0%") and odds(certain).starts_with("100%")
