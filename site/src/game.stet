// A game is a board and a tally, what everyone is waiting for, and the story so far. It isn't told
// which children are people, though the reasons in its story can show that.
import json { Json }
import ./board { Board, Outcome, Price, Roll, Rounds, Truce }
import ./children { Child, child_count }
import ./rulebook
import ./tally { Tally }
import ./yard { Spot }

// `accept` and `refuse` answer whichever offer is in the air, of a swap or of a truce.
// `finish_after` makes an earlier round the last. It's no child's action, and uses up no turn.
pub type Action =
  | ask(Child)
  | accept
  | refuse(Reason)
  | move(Spot)
  | offer_truce(Price)
  | pass
  | finish_after(Rounds)

pub Action is Json

// A computer child says why it refuses, and a person doesn't have to.
pub type Reason = unsaid | distrust | danger | no_gain | needless | too_dear
pub Reason is Json

pub type Event =
  | asked(asker: Child, partner: Child)
  | accepted(asker: Child, partner: Child)
  | refused(asker: Child, partner: Child, reason: Reason)
  | offered_truce(truce: Truce)
  | accepted_truce(truce: Truce, runner: Child)
  | refused_truce(truce: Truce, runner: Child, reason: Reason)
  | moved(child: Child, from: Spot, to: Spot, outcome: Outcome)
  | shortened(last: Rounds)

// What the game is waiting for. A turn goes through these in order, as far as its offers take it,
// and always comes back to the mover.
pub type Awaited =
  // The mover is to ask for a swap, or to move.
  | mover
  // The mover has asked `partner`.
  | swap_answer(partner: Child)
  // A swap has just been agreed, and this left-out child is to offer it a truce, or to pass.
  | seller(Child)
  // `runner` is the asker, and then the partner if the asker accepts.
  | truce_answer(truce: Truce, runner: Child)

pub type Game {
  pub readonly board: Board,
  pub readonly tally: Tally = Tally(),
  pub readonly awaited: Awaited = :mover,
  // Those who have said no during this turn, and can't be asked again until the next.
  pub readonly refusers: List<Child> = [],
  pub readonly is_shortened: Bool = false,
  pub readonly events: List<Event> = [],
}
  claim if @awaited is :swap_answer(partner) { @board.can_agree(partner) }
  claim if @awaited is :seller(seller) { @board.can_sell(seller) }
  claim if @awaited is :truce_answer(truce, runner) {
    @board.can_sell(truce.seller)
      and truce.asker == @board.mover()
      and @board.promise(truce.asker)?.partner == truce.partner
      and (runner == truce.asker or runner == truce.partner)
  }
  // Each child has moved once in every round that's over, and at most once in this one.
  claim every child: Child {
    turns_had(@events, child)
      == @board.turn / child_count + if Int(child) < @board.turn % child_count { 1 } else { 0 }
  }

spec fn turns_had(events: [Event], child: Child) -> Int {
  events.count(event => event is :moved(mover, _, _, _) and mover == child)
}

pub proof fn everyone_has_had_as_many_turns_at_the_bell(game: Game, child: Child) {
  require game.board.is_over()
  claim turns_had(game.events, child) == game.board.rounds
}

pub fn Game.new(in_middle: Child, rounds: Rounds, roll: Roll) -> Game {
  claim identical(result.board, Board(in_middle, rounds, roll)) and identical(result.tally, Tally())
  claim result.awaited == :mover and result.refusers.is_empty() and result.events.is_empty()
  claim not result.is_shortened

  Game { board: Board(in_middle, rounds, roll) }
}

// The child whom everyone is waiting for.
pub fn Game.actor(self) -> Child {
  claim if @awaited == :mover { result == @board.mover() }
  claim if @awaited is :swap_answer(partner) { result == partner }
  claim if @awaited is :seller(seller) { result == seller }
  claim if @awaited is :truce_answer(_, runner) { result == runner }

  match @awaited {
    :mover => @board.mover()
    :swap_answer(child) | :seller(child) | :truce_answer(_, child) => child
  }
}

pub fn Game.can_ask(self, partner: Child) -> Bool {
  @awaited == :mover and @board.can_agree(partner) and not @refusers.has(partner)
}

pub fn Game.allows(self, action: Action) -> Bool {
  // A match can be finished early once, whoever is being waited for.
  claim if action is :finish_after(last) {
    result == (not @is_shortened and rulebook.may_end_after(@board, last))
  }

  // An offer has to be answered before any child does anything else.
  spec is_childs = action is not :finish_after(_)
  claim if is_childs and @awaited is :swap_answer(_) | :truce_answer(_, _) {
    result == (action is :accept | :refuse(_))
  }

  claim if is_childs and @awaited is :seller(_) { result == (action is :offer_truce(_) | :pass) }
  claim if is_childs and @awaited == :mover {
    result
      == ((action is :move(to) and rulebook.is_legal(@board, to))
        or (action is :ask(partner)
          and rulebook.may_offer(@board, partner)
          and not @refusers.has(partner)))
  }

  match action {
    :ask(partner) => @can_ask(partner)
    :accept | :refuse(_) => @awaited is :swap_answer(_) | :truce_answer(_, _)
    :move(to) => @awaited == :mover and @board.can_move(to)
    :offer_truce(_) | :pass => @awaited is :seller(_)
    :finish_after(last) => not @is_shortened and @board.can_end_after(last)
  }
}

// Returns false, and changes nothing, if the rules don't allow the action. The next child's throw
// is passed in, and only kept if the turn passes, so that a Game never holds a throw that's to
// come.
pub fn Game.play(edit self, action: Action, next_roll: Roll) -> Bool {
  spec earlier = old @board
  claim result == old @allows(action)
  claim result or identical(self, old self)
  claim if result { follows_action(old self, action, next_roll, self) }

  // A match never gets longer. It gets shorter only once, and with a whole round still to come.
  claim @board.rounds == earlier.rounds
    or (action is :finish_after(_)
      and @board.rounds < earlier.rounds
      and rulebook.turns_left(@board) > child_count
      and not old @is_shortened
      and @is_shortened)

  // Nobody is bound by a promise that they didn't offer or accept.
  claim every child: Child {
    if @board.promise(child) is not none and @board.promise(child) != earlier.promise(child) {
      action == :accept and (child == earlier.mover() or old @awaited == :swap_answer(child))
    }
  }

  // A truce only ever comes from the second runner's accepting those very terms.
  claim if @board.truce is some(truce) and earlier.truce != truce {
    action == :accept and old @awaited == :truce_answer(truce, truce.partner)
  }

  // Nobody gets a mark except by their own move, and against a child whom they'd promised.
  claim every a: Child {
    every b: Child {
      @tally.broken(a, b) == (old @tally).broken(a, b)
        or (action is :move(_)
          and a == earlier.mover()
          and (earlier.promise(a)?.partner == b or rulebook.has_sold_to(earlier, a, b)))
    }
  }

  if not @allows(action) { return false }
  mover = @board.mover()
  match action {
    :ask(partner) => {
      @awaited = :swap_answer(partner)
      @events.push(:asked(mover, partner))
    }
    :accept => @accept()
    :refuse(reason) => @refuse(reason)
    :offer_truce(price) => {
      truce = @board.truce_from(@actor(), price)
      @awaited = :truce_answer(truce, mover)
      @events.push(:offered_truce(truce))
    }
    :pass => @awaited = next_seller_or_mover(@board, @actor())
    :move(to) => {
      from = @board.spot(mover)
      outcome = @board.move(to)
      @board.roll = next_roll
      @tally.record(mover, outcome)
      @refusers.clear()
      @events.push(:moved(mover, from, to, outcome))
    }
    :finish_after(last) => {
      @board = @board.ending_after(last)
      @is_shortened = true
      @events.push(:shortened(last))
    }
  }

  true
}

fn Game.accept(edit self) {
  mover = @board.mover()
  match @awaited {
    :swap_answer(partner) => {
      @board.agree(partner)
      @awaited = next_seller_or_mover(@board, mover)
      @events.push(:accepted(mover, partner))
    }
    :truce_answer(truce, runner) => {
      if runner == truce.asker {
        @awaited = :truce_answer(truce, truce.partner)
      } else {
        @board = @board.with_truce(truce.seller, truce.price)
        @awaited = :mover
      }

      @events.push(:accepted_truce(truce, runner))
    }
    :mover | :seller(_) => panic("an answer follows an offer")
  }
}

fn Game.refuse(edit self, reason: Reason) {
  match @awaited {
    :swap_answer(partner) => {
      @refusers.push(partner)
      @awaited = :mover
      @events.push(:refused(@board.mover(), partner, reason))
    }
    :truce_answer(truce, runner) => {
      @awaited = next_seller_or_mover(@board, truce.seller)
      @events.push(:refused_truce(truce, runner, reason))
    }
    :mover | :seller(_) => panic("an answer follows an offer")
  }
}

// The seller who follows `last`, in turn order, until it comes round to the mover again.
fn next_seller_or_mover(board: Board, last: Child) -> Awaited {
  for step in 1..child_count {
    seller = Child.all[(Int(last) + step) % child_count]
    if seller == board.mover() { break }
    if board.can_sell(seller) { return :seller(seller) }
  }

  :mover
}

// All that each action does. A pass isn't part of the story, and finishing early leaves the tally
// alone, and any offer that's in the air.
spec fn follows_action(before: Game, action: Action, next_roll: Roll, after: Game) -> Bool {
  (board, mover) = (before.board, before.board.mover())
  match action {
    :ask(partner) => after.awaited == :swap_answer(partner)
      and is_only_talk(before, after)
      and tells(before, :asked(mover, partner), after)
    :accept => follows_acceptance(before, after)
    :refuse(reason) => follows_refusal(before, reason, after)
    :offer_truce(price) => before.awaited is :seller(seller)
      and after.awaited is :truce_answer(truce, runner)
      and (truce.seller, truce.price, runner) == (seller, price, mover)
      and is_only_talk(before, after)
      and tells(before, :offered_truce(truce), after)
    :pass => before.awaited is :seller(seller)
      and after.awaits_next_after(seller)
      and identical(after, Game { ..before, awaited: after.awaited })
    :move(to) => rulebook.follows_move(board, to, after.board)
      and rulebook.chalks_up_move(board, to, before.tally, after.tally)
      and after.board.roll == next_roll
      and after.awaited == :mover
      and after.refusers.is_empty()
      and after.is_shortened == before.is_shortened
      and tells(before, :moved(mover, board.spot(mover), to, board.outcome(to)), after)
    :finish_after(last) => rulebook.follows_shortening(board, last, after.board)
      and identical(after, Game {
        ..before,
        board: after.board,
        is_shortened: true,
        events: after.events,
      })
      and tells(before, :shortened(last), after)
  }
}

spec fn follows_acceptance(before: Game, after: Game) -> Bool {
  identical(after, Game {
    ..before,
    board: after.board,
    awaited: after.awaited,
    events: after.events,
  })
    and match before.awaited {
      :swap_answer(partner) => rulebook.follows_agreement(before.board, partner, after.board)
        and after.awaits_next_after(before.board.mover())
        and tells(before, :accepted(before.board.mover(), partner), after)
      :truce_answer(truce, runner) => tells(before, :accepted_truce(truce, runner), after)
        and if runner == truce.asker {
          identical(after.board, before.board)
            and after.awaited == :truce_answer(truce, truce.partner)
        } else {
          rulebook.follows_sale(before.board, truce.seller, truce.price, after.board)
            and after.awaited == :mover
        }
      :mover | :seller(_) => false
    }
}

spec fn follows_refusal(before: Game, reason: Reason, after: Game) -> Bool {
  match before.awaited {
    :swap_answer(partner) => after.refusers == before.refusers + [partner]
      and identical(after, Game {
        ..before,
        awaited: :mover,
        refusers: after.refusers,
        events: after.events,
      })
      and tells(before, :refused(before.board.mover(), partner, reason), after)
    :truce_answer(truce, runner) => after.awaits_next_after(truce.seller)
      and is_only_talk(before, after)
      and tells(before, :refused_truce(truce, runner, reason), after)
    :mover | :seller(_) => false
  }
}

// It binds nobody and costs nothing.
spec fn is_only_talk(before: Game, after: Game) -> Bool {
  identical(after, Game { ..before, awaited: after.awaited, events: after.events })
}

spec fn tells(before: Game, event: Event, after: Game) -> Bool {
  after.events == before.events + [event]
}

// The game waits for the seller who follows `last`, or for the mover if there's none.
spec fn Game.awaits_next_after(self, last: Child) -> Bool {
  match @awaited {
    :seller(seller) => rulebook.is_next_seller(@board, last, seller)
    :mover => rulebook.is_next_seller(@board, last, none)
    :swap_answer(_) | :truce_answer(_, _) => false
  }
}
