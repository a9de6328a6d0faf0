// Which round would be the last if a match were finished early, and whose odds would fall.
import ./advice { percent }
import ./board { Board, Rounds }
import ./chance { agreed_chance, certain, swap_chance }
import ./children { Child, Pair }
import ./game { Game }
import ./rulebook { is_sure }

// The soonest round that takes nobody's 100% away, or none if the match can't be shortened.
pub fn last_round(game: Game) -> Rounds? {
  claim if result is some(last) { is_fair_end(game, last) }
  claim every sooner: Rounds {
    if is_fair_end(game, sooner) { result is some(last) and last <= sooner }
  }

  if game.is_shortened { return none }
  for last in game.board.round() + 1..game.board.rounds {
    if leaves_time(game, last) { return last }
  }

  none
}

// The page asks this after every action. It tries the latest round first, which seldom takes any
// odds.
pub fn is_possible(game: Game) -> Bool {
  claim result == any last: Rounds { is_fair_end(game, last) }

  if game.is_shortened { return false }
  for last in reverse game.board.round() + 1..game.board.rounds {
    if leaves_time(game, last) { return true }
  }

  false
}

spec fn is_fair_end(game: Game, last: Rounds) -> Bool {
  game.allows(:finish_after(last))
    and (every runner: Child { is_still_sure(game.board, runner, last) })
    and if if_accepted(game) is some(offered) { is_still_sure(offered, game.board.mover(), last) }
}

spec fn is_still_sure(board: Board, runner: Child, last: Rounds) -> Bool {
  not is_sure(board, runner) or every shorter: Board {
    if rulebook.follows_shortening(board, last, shorter) { is_sure(shorter, runner) }
  }
}

fn leaves_time(game: Game, last: Rounds) -> Bool {
  proved require game.allows(:finish_after(last))
  claim result == is_fair_end(game, last)

  // A swap is as sure for one runner as for the other, so one of them can stand for both.
  prove every runner: Child {
    if game.board.promise(runner) is some(promise)
        and is_still_sure(game.board, promise.partner, last) {
      is_still_sure(game.board, runner, last)
    }
  } by {
    if game.board.promise(runner) is some(promise) {
      chance.a_swap_is_sure_for_both(game.board, runner, promise.partner)
      prove every shorter: Board {
        if rulebook.follows_shortening(game.board, last, shorter)
            and is_sure(shorter, promise.partner) {
          is_sure(shorter, runner)
        }
      } by {
        chance.a_swap_is_sure_for_both(shorter, promise.partner, runner)
      }
    }
  }

  if not game.board.swaps().all(pair => keeps_certainty(game.board, pair.first, last)) {
    return false
  }

  offered = if_accepted(game) else return true
  keeps_certainty(offered, game.board.mover(), last)
}

// The board that the offer in the air would lead to. It counts because whoever made the offer went
// by its odds, and can't take it back.
fn if_accepted(game: Game) -> Board? {
  claim (result is none) == (game.awaited is :mover | :seller(_))
  claim if result is some(agreed) and game.awaited is :swap_answer(partner) {
    rulebook.follows_agreement(game.board, partner, agreed)
  }

  claim if result is some(sold) and game.awaited is :truce_answer(truce, _) {
    rulebook.follows_sale(game.board, truce.seller, truce.price, sold)
  }

  match game.awaited {
    :swap_answer(partner) => game.board.with_agreement(partner)
    :truce_answer(truce, _) => game.board.with_truce(truce.seller, truce.price)
    :mover | :seller(_) => none
  }
}

fn keeps_certainty(board: Board, runner: Child, last: Rounds) -> Bool {
  proved require board.can_end_after(last)
  claim result == is_still_sure(board, runner, last)

  shorter = board.ending_after(last)
  if chance.has_time(shorter, runner) {
    proof chance.a_swap_with_time_stays_sure(board, shorter, runner)
    return true
  }

  agreed_chance(shorter, runner) == certain or agreed_chance(board, runner) < certain
}

// A swap's odds in whole percent, as they are and as they'd be in the shorter match.
pub data Fall { pair: Pair, from: Int, to: Int }

// The swaps that are under way or offered, and whose odds would fall. The odds are those that the
// panel shows, so they count no truce or other swap that has only been offered.
pub fn falls(game: Game, last: Rounds) -> List<Fall> {
  require game.board.can_end_after(last)
  claim every fall in result { fall.to < fall.from }

  // No swap whose odds fall is left out.
  spec after = game.board.ending_after(last)
  claim every pair: Pair {
    if game.board.promise(pair.first)?.partner == pair.second {
      (from, to) =
        (percent(agreed_chance(game.board, pair.first)), percent(agreed_chance(after, pair.first)))
      to >= from or result.has(Fall { pair, from, to })
    }
  }

  claim if game.awaited is :swap_answer(partner) {
    (from, to) = (percent(swap_chance(game.board, partner)), percent(swap_chance(after, partner)))
    to >= from or result.has(Fall { pair: game.board.mover().paired_with(partner), from, to })
  }

  (board, shorter) = (game.board, game.board.ending_after(last))
  var swaps = board.swaps().map(pair => {
    (from, to) = (agreed_chance(board, pair.first), agreed_chance(shorter, pair.first))
    Fall { pair, from: percent(from), to: percent(to) }
  })

  if game.awaited is :swap_answer(partner) {
    (from, to) = (swap_chance(board, partner), swap_chance(shorter, partner))
    pair = board.mover().paired_with(partner)
    swaps.push(Fall { pair, from: percent(from), to: percent(to) })
  }

  swaps.filter(swap => swap.to < swap.from)
}
