#!/bin/sh
# Compares the odds with chance.tests' plain model, on every board on which an offer can be made. The
# test is added to a copy of the project, since it's too slow for `stet test`.
set -e
copy=$(mktemp -d)
trap 'rm -rf "$copy"' EXIT
cd "$(dirname "$0")/.."
cp -R package.stet saved site "$copy"
cd "$copy"

cat >> site/src/chance.tests <<'TEST'

test "on every board" {
  set_time_limit(30m)
  asker = Child.all[each(0..5)]
  partner = asker.others()[each(0..4)]
  home = yard.corners[each(0..4)]
  for goal in yard.corners.filter(corner => corner != home) {
    // With four rounds or more to go, the bell can't matter.
    for rounds in 2..=4 { expect_plain_odds_on_every_board(asker, home, partner, goal, rounds) }
  }
}
TEST

stet test --optimized site/src/chance.tests --only "on every board"
