test "a broken promise costs most with its victim, and a little with those who watched" {
  var tally = Tally()
  tally.record(:bo, :broke(:ada, 0))
  expect (tally.broken(:bo, :ada), tally.broken(:ada, :bo)) == (1, 0)
  expect tally.trust(:ada, :bo) == 40 and not tally.trusts(:ada, :bo)
  expect tally.trust(:cleo, :bo) == 65
  expect tally.trust(:bo, :ada) == 75
}

test "two honest swaps with others win a victim back" {
  var tally = Tally()
  tally.record(:bo, :broke(:ada, 0))
  tally.record(:bo, :swapped(:cleo, 10))
  expect not tally.trusts(:ada, :bo)
  tally.record(:dev, :swapped(:bo, 10))
  expect tally.trust(:ada, :bo) == 50 and tally.trusts(:ada, :bo)
}

test "an old friend is forgiven once, and never twice" {
  var tally = Tally()
  for _ in 0..9 { tally.record(:bo, :swapped(:ada, 10)) }
  expect tally.trust(:ada, :bo) == 95
  tally.record(:bo, :broke(:ada, 5))
  expect tally.trust(:ada, :bo) == 60
  tally.record(:bo, :broke(:ada, 5))
  expect tally.trust(:ada, :bo) == 25
}
