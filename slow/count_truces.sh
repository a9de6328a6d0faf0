#!/bin/sh
# Prints README.md's figures for 15-round matches among computer children. The test is added to a
# copy of the project, since it's too slow for `stet test`.
set -e
copy=$(mktemp -d)
trap 'rm -rf "$copy"' EXIT
cd "$(dirname "$0")/.."
cp -R package.stet saved site "$copy"
cd "$copy"

cat >> site/src/mind.tests <<'TEST'

test "count the truces" {
  set_time_limit(30m)
  games = List.filled_by(2000, seed => play_out(seed))
  each_match = Fate.all.map(fate => "{fate.name} {(F64(truces(games, fate).size) / 2000.0).to_fixed(2)}")
  var middle_wins = 0
  for seed, game in games {
    middle = game.board.score(Child.all[seed % 5])
    if Child.all.all(child => game.board.score(child) <= middle) { middle_wins += 1 }
  }

  trace("{each_match.join(", ")}; the middle wins {(F64(middle_wins) / 20.0).to_fixed(1)}%")
}
TEST

stet test --optimized site/src/mind.tests --only "count the truces"
