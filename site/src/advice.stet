// What the page tells a person about each move, before it's made.
import ./board { Board, TruceEnd, waiting_points }
import ./chance { Chance, agreed_chance, certain, truce_chance }
import ./children { Child }
import ./forecast
import ./rulebook
import ./yard { Spot }

pub type Tone = neutral | good | bad

// `badge` is the little that fits on the spot itself.
pub data Advice { key to: Spot, title: Text, effect: Text, badge: Text, tone: Tone }

pub fn advise(board: Board, to: Spot) -> Advice {
  outcome = board.outcome(to)
  (effect, badge, tone): (Text, Text, Tone) = match outcome.deed {
    :swapped(partner, points) => (
      "Completes the swap: {points} points each for you and {partner.label}.",
      "+{points - outcome.price_paid()}",
      :good,
    )
    :running(partner) => ("Keeps your promise to {partner.label}.", "✓", :good)
    :broke(partner, 0) => ("Breaks your promise to {partner.label}, for no points.", "✗", :bad)
    :broke(partner, taken) =>
      ("Breaks your promise, and takes {taken} of {partner.label}’s points.", "✗ +{taken}", :bad)
    :unbound if outcome.has_waited =>
      ("Earns {waiting_points} points for waiting.", "+{waiting_points}", :neutral)
    :unbound if board.breaks_truce(to) => ("The corner is yours.", "✗", :bad)
    :unbound if to.is_corner() => ("The corner is yours.", "★", :neutral)
    :unbound => (nearest_corner(board, to), "", :neutral)
  }

  title = if to == board.spot(board.mover()) { "Stay at {to.label}" } else { "Run to {to.label}" }
  spoils = if outcome.foiled is some((a, b)) {
    " Spoils {a.label} and {b.label}’s swap."
  } else {
    ""
  }

  truce = outcome.truce_end.map(truce_effect) else ""
  Advice { to, title, effect: effect + spoils + truce, badge, tone }
}

fn truce_effect(end: TruceEnd) -> Text {
  match end.fate {
    :paid => " You each pay {end.truce.seller.label} {end.truce.price} for the truce."
    :broken => " Breaks your truce, for two marks."
    :left => " Leaves your truce, with no pay and no mark."
    :lapsed => " The truce lapses."
  }
}

fn nearest_corner(board: Board, from: Spot) -> Text {
  free = yard.corners.filter(corner => board.is_free_corner(corner))
  wanted = yard.corners.filter(corner => free.is_empty() or free.has(corner))
  steps = wanted.map(corner => yard.distance(from, corner)).min() else panic("there are corners")
  nearest =
    wanted.filter(corner => yard.distance(from, corner) == steps).map(corner => corner.label)
  "{steps.with_noun("step", "steps")} from {nearest.join(" and ")}."
}

// The few moves that deserve a button. The rest are chosen on the playground.
pub fn main_moves(board: Board) -> List<Spot> {
  first = if board.must_retreat() {
    board.moves().min_by(to => yard.distance(to, :middle)) else panic("there's always a move")
  } else {
    forecast.honest_move(board)
  }

  [first]
    + board.moves().filter(to => to != first and (to.is_corner() or board.outcome(to).has_waited))
}

pub fn odds(chance: Chance) -> Text { "{percent(chance)}% likely if you both run" }

pub data TruceOdds { text: Text, is_needless: Bool }

// What a truce from `seller` would do for the mover's swap.
pub fn truce_odds(board: Board, seller: Child) -> TruceOdds {
  require board.can_sell(seller)
  claim result.is_needless == rulebook.is_sure(board, board.mover())

  (bare, guarded) = (agreed_chance(board, board.mover()), truce_chance(board, seller))
  TruceOdds {
    text: "{percent(bare)}% likely without a truce, and {percent(guarded)}% with one",
    is_needless: bare == certain,
  }
}

pub fn percent(chance: Chance) -> Int {
  // A chance is never rounded up to a certainty, or down to none.
  claim (result == 100) == (chance == certain) and (result == 0) == (chance == 0)

  nearest = (chance * 100 + certain / 2) / certain
  if chance == 0 or chance == certain { nearest } else { nearest.clamp(1, 99) }
}

expect odds(certain * 998 / 1000).starts_with("99%") and odds(certain * 2 / 1000).starts_with("1%")
