import ./board { Fate, Truce }

test "a broken promise costs most with its victim, and a little with those who watched" {
  var tally = Tally()
  tally.record_deed(:bo, :broke(:ada, 0))
  expect (tally.broken(:bo, :ada), tally.broken(:ada, :bo)) == (1, 0)
  expect tally.trust(:ada, :bo) == 40 and not tally.trusts(:ada, :bo)
  expect tally.trust(:cleo, :bo) == 65
  expect tally.trust(:bo, :ada) == 75
}

test "two honest swaps with others win a victim back" {
  var tally = Tally()
  tally.record_deed(:bo, :broke(:ada, 0))
  tally.record_deed(:bo, :swapped(:cleo, 10))
  expect not tally.trusts(:ada, :bo)
  tally.record_deed(:dev, :swapped(:bo, 10))
  expect tally.trust(:ada, :bo) == 50 and tally.trusts(:ada, :bo)
}

test "an old friend is forgiven once, and never twice" {
  var tally = Tally()
  for _ in 0..9 { tally.record_deed(:bo, :swapped(:ada, 10)) }
  expect tally.trust(:ada, :bo) == 95
  tally.record_deed(:bo, :broke(:ada, 5))
  expect tally.trust(:ada, :bo) == 60
  tally.record_deed(:bo, :broke(:ada, 5))
  expect tally.trust(:ada, :bo) == 25
}

// Effie has sold a truce to Ada and Cleo.
fn Tally.end_truce(edit self, fate: Fate) {
  @record_truce(TruceEnd {
    truce: Truce { seller: :effie, asker: :ada, partner: :cleo, price: 3 },
    fate,
  })
}

fn trust_after(fates: List<Fate>) -> List<Int> {
  var tally = Tally()
  for fate in fates { tally.end_truce(fate) }
  expect Child.all.all(child => tally.swaps_by(child) == 0)
  expect Child.effie.others().all(other => tally.trust(:effie, other) == 75)
  Child.effie.others().map(judge => tally.trust(judge, :effie))
}

test trust_after {
  [:paid]                                      => [85, 80, 85, 80]
  [:paid, :paid, :paid]                        => [95, 90, 95, 90]
  [:broken]                                    => [30, 55, 30, 55]
  [:broken, :paid]                             => [40, 60, 40, 60]
  [:paid, :paid, :paid, :paid, :paid, :broken] => [50, 75, 50, 75]
  [:left, :lapsed]                             => [75, 75, 75, 75]
}
