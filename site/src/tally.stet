// The public record of who has kept and broken promises, and the trust that follows from it.
import ./board { Deed, Outcome, TruceEnd }
import ./children { Child, child_count }

pub const first_trust = 75
pub const trust_needed = 50

pub const cost_of_breaking_with_me = 35
pub const cost_of_breaking_with_others = 10
pub const gain_from_swapping_with_me = 10
pub const gain_from_swapping_with_others = 5

// Nobody is ever quite sure of another child, either way.
const least_trust = 5
pub const most_trust = 95

pub type Trust = Int where least_trust <= it <= most_trust

pub type Tally {
  breaks: [[Size; child_count]; child_count] = [[0; child_count]; child_count],
  swaps: [[Size; child_count]; child_count] = [[0; child_count]; child_count],
  // The truces that each seller has been paid for, by each runner.
  truces: [[Size; child_count]; child_count] = [[0; child_count]; child_count],
}
  // A swap is on the record of both its runners.
  claim every a: Child {
    every b: Child { @swaps[Int(a)][Int(b)] == @swaps[Int(b)][Int(a)] }
  }

pub fn Tally.new() -> Tally {
  claim every a: Child {
    every b: Child {
      result.broken(a, b) == 0 and result.swapped(a, b) == 0 and result.paid_truces(a, b) == 0
    }
  }

  Tally {}
}

pub fn Tally.broken(self, breaker: Child, victim: Child) -> Int {
  @breaks[Int(breaker)][Int(victim)]
}

pub fn Tally.swapped(self, a: Child, b: Child) -> Int { @swaps[Int(a)][Int(b)] }

pub fn Tally.paid_truces(self, seller: Child, runner: Child) -> Int {
  @truces[Int(seller)][Int(runner)]
}

pub fn Tally.broken_by(self, child: Child) -> Int {
  claim result == Child.all.sum(victim => @broken(child, victim))

  @breaks[Int(child)].sum()
}

pub fn Tally.swaps_by(self, child: Child) -> Int {
  claim result == Child.all.sum(partner => @swapped(child, partner))

  @swaps[Int(child)].sum()
}

// Each truce was paid for by two runners.
pub fn Tally.truces_by(self, seller: Child) -> Int {
  claim result == Child.all.sum(runner => @paid_truces(seller, runner)) / 2

  @truces[Int(seller)].sum() / 2
}

// Chalks up all that a move did, to the mover's promise and to any truce.
pub fn Tally.record(edit self, mover: Child, outcome: Outcome) {
  proved require if outcome.deed is :swapped(partner, _) { partner != mover }

  @record_deed(mover, outcome.deed)
  if outcome.truce_end is some(end) { @record_truce(end) }
}

fn Tally.record_deed(edit self, mover: Child, deed: Deed) {
  proved require if deed is :swapped(partner, _) { partner != mover }
  claim identical(@truces, old @truces)

  // A broken promise gets just one mark, against the child who broke it, and no mark is rubbed out.
  claim every a: Child {
    every b: Child {
      is_new = a == mover and deed is :broke(victim, _) and victim == b
      @broken(a, b) == (old self).broken(a, b) + if is_new { 1 } else { 0 }
    }
  }

  // A completed swap counts once for each of its runners, and nothing else counts as one.
  claim every a: Child {
    every b: Child {
      is_new =
        deed is :swapped(partner, _) and ((a, b) == (mover, partner) or (b, a) == (mover, partner))
      @swapped(a, b) == (old self).swapped(a, b) + if is_new { 1 } else { 0 }
    }
  }

  match deed {
    :unbound | :running(_) => {}
    :broke(partner, _) => @breaks[Int(mover)][Int(partner)] += 1
    :swapped(partner, _) => {
      @swaps[Int(mover)][Int(partner)] += 1
      @swaps[Int(partner)][Int(mover)] += 1
    }
  }
}

fn Tally.record_truce(edit self, end: TruceEnd) {
  // A truce counts once with each runner, if it's paid or broken, and never as a swap.
  claim identical(@swaps, old @swaps)
  claim every a: Child {
    every b: Child {
      is_theirs = a == end.truce.seller and (b == end.truce.asker or b == end.truce.partner)
      @broken(a, b)
          == (old self).broken(a, b) + (if is_theirs and end.fate == :broken { 1 } else { 0 })
        and @paid_truces(a, b)
          == (old self).paid_truces(a, b) + (if is_theirs and end.fate == :paid { 1 } else { 0 })
    }
  }

  for runner in [end.truce.asker, end.truce.partner] {
    match end.fate {
      :paid => @truces[Int(end.truce.seller)][Int(runner)] += 1
      :broken => @breaks[Int(end.truce.seller)][Int(runner)] += 1
      :left | :lapsed => {}
    }
  }
}

// How likely `judge` thinks it is, in percent, that `other` will keep a promise. Every child is
// judged by this one formula. Goodwill is capped before the marks are taken off, so that a long
// friendship can't be saved up to pay for tricks. A paid truce earns as much of it as a swap.
pub fn Tally.trust(self, judge: Child, other: Child) -> Trust {
  (deals, breaks) = (@swapped(other, judge) + @paid_truces(other, judge), @broken(other, judge))
  other_deals = @swaps_by(other) + @truces_by(other) - deals
  goodwill = deals * gain_from_swapping_with_me + other_deals * gain_from_swapping_with_others
  grudge =
    breaks * cost_of_breaking_with_me + (@broken_by(other) - breaks) * cost_of_breaking_with_others
  max(least_trust, min(most_trust, first_trust + goodwill) - grudge)
}

pub fn Tally.trusts(self, judge: Child, other: Child) -> Bool {
  @trust(judge, other) >= trust_needed
}

// Who a child is makes no difference: the same record earns the same trust, from any judge.
pub proof fn trust_goes_by_the_record(
  tally: Tally,
  judge: Child,
  a: Child,
  other_judge: Child,
  b: Child,
) {
  require tally.broken_by(a) == tally.broken_by(b) and tally.swaps_by(a) == tally.swaps_by(b)
  require tally.broken(a, judge) == tally.broken(b, other_judge)
  require tally.swapped(a, judge) == tally.swapped(b, other_judge)
  require tally.truces_by(a) == tally.truces_by(b)
    and tally.paid_truces(a, judge) == tally.paid_truces(b, other_judge)
  claim tally.trust(judge, a) == tally.trust(other_judge, b)
}

// Keeping a promise never costs a child trust, and breaking one never earns any.
pub proof fn a_better_record_is_trusted_no_less(
  better: Tally,
  worse: Tally,
  judge: Child,
  child: Child,
) {
  require every other: Child {
    better.swapped(child, other) >= worse.swapped(child, other)
      and better.paid_truces(child, other) >= worse.paid_truces(child, other)
      and better.broken(child, other) <= worse.broken(child, other)
  }

  claim better.trust(judge, child) >= worse.trust(judge, child)
}

// The children remember: no number of swaps or truces wins back a child who has been cheated twice.
pub proof fn a_second_betrayal_is_never_forgiven(tally: Tally, victim: Child, breaker: Child) {
  require tally.broken(breaker, victim) >= 2
  claim not tally.trusts(victim, breaker)
}

pub proof fn a_clean_record_is_trusted(tally: Tally, judge: Child, other: Child) {
  require tally.broken_by(other) == 0
  claim tally.trusts(judge, other)
}
