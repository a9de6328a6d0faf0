// The game in words: what the story records, what the children shout, and what Finish early asks.
import ./advice { Tone }
import ./board { Outcome, Rounds, Truce, TruceEnd, waiting_points }
import ./children { Child, names }
import ./ending
import ./figure { Mood }
import ./game { Event, Game, Reason }
import ./yard { Spot }

pub data Line { text: Text, tone: Tone = :neutral }

// A child may just pull a face, with no words.
pub data Remark { key child: Child, mood: Mood, words: Text = "" }

table refusal_note(reason: Reason) -> Str {
  :unsaid   => ""
  :distrust => ": too many broken promises"
  :danger   => ": it’s too risky"
  :no_gain  => ": there’s nothing to gain"
  :needless => ": the swap needs none"
  :too_dear => ": it costs too much"
}

table refusal_words(reason: Reason) -> Str {
  :unsaid   => "No, thanks."
  :distrust => "No way. I remember!"
  :danger   => "We’d never make it!"
  :no_gain  => "What’s in it for me?"
  :needless => "We’ll make it anyway!"
  :too_dear => "Not at that price!"
}

// It's none for an event that isn't worth a line, such as a child's staying in a corner.
pub fn line(event: Event) -> Line? {
  match event {
    :asked(_, _) | :offered_truce(_) => none
    :accepted(asker, partner) => Line { text: "{partner.label} accepted {asker.label}’s offer." }
    :refused(asker, partner, reason) => Line {
      text: "{partner.label} refused {asker.label}{refusal_note(reason)}.",
    }
    :accepted_truce(truce, runner) if runner == truce.asker => none
    :accepted_truce(Truce { seller, asker, partner, price }, _) => Line {
      text: "{seller.label} sold {asker.label} and {partner.label} a truce, for {price.with_noun("point", "points")} from each.",
    }
    :refused_truce(Truce { seller, price, .. }, runner, reason) => Line {
      text: "{runner.label} refused {seller.label}’s truce for {price}{refusal_note(reason)}.",
    }
    :moved(child, from, to, outcome) => move_line(child, from, to, outcome)
    :shortened(last) => Line { text: "We’re finishing early: round {last} will be the last." }
  }
}

fn move_line(child: Child, from: Spot, to: Spot, outcome: Outcome) -> Line? {
  verb = if from == to { "stayed at" } else if to.is_corner() { "reached" } else { "ran to" }
  move = "{child.label} {verb} {to.label}"
  var line = match outcome.deed {
    :swapped(partner, points) => Line {
      text: "{child.label} and {partner.label} swapped, for {points} points each.",
      tone: :good,
    }
    :broke(partner, taken) => {
      loot = if taken > 0 { " and taking {taken.with_noun("point", "points")}" } else { "" }
      Line { text: "{move}, breaking a promise to {partner.label}{loot}.", tone: :bad }
    }
    :running(_) => Line { text: "{move}, as promised." }
    :unbound if outcome.has_waited => Line { text: "{move}, for {waiting_points} points." }
    :unbound if from == to and outcome.truce_end is none => return none
    :unbound => Line { text: "{move}." }
  }

  if outcome.foiled is some((a, b)) { line.text += " That spoiled {a.label} and {b.label}’s swap!" }
  if outcome.truce_end is some(end) {
    line.text += " {truce_news(end)}"
    if end.fate == :broken { line.tone = :bad }
  }

  line
}

fn truce_news(end: TruceEnd) -> Text {
  Truce { seller, price, .. } = end.truce
  match end.fate {
    :paid => "They each paid {seller.label} {price} for the truce."
    :broken => "{seller.label} broke the truce, and gets a mark with each of them."
    :left => "{seller.label} left the truce, with no pay and no mark."
    :lapsed => "{seller.label}’s truce lapsed, with no pay and no mark."
  }
}

pub fn remarks(event: Event) -> List<Remark> {
  match event {
    :asked(asker, partner) => [
      Remark { child: asker, mood: :glad, words: "{partner.label}, swap with me?" },
    ]
    :accepted(asker, partner) => [
      Remark { child: partner, mood: :glad, words: "Deal, {asker.label}. Promise!" },
    ]
    :refused(asker, partner, reason) => refusal_remarks(partner, asker, reason)
    :offered_truce(truce) => [
      Remark { child: truce.seller, mood: :glad, words: "Truce, for {truce.price} each?" },
    ]
    :accepted_truce(truce, runner) if runner == truce.asker => [
      Remark { child: runner, mood: :glad, words: "I’ll pay. {truce.partner.label}?" },
    ]
    :accepted_truce(truce, runner) => [
      Remark { child: runner, mood: :glad, words: "Done, {truce.seller.label}. Keep out!" },
      Remark { child: truce.seller, mood: :glad },
    ]
    :refused_truce(truce, runner, reason) => refusal_remarks(runner, truce.seller, reason)
    :moved(child, from, to, outcome) => {
      usual = move_remarks(child, from != to and to.is_corner(), outcome)
      match outcome.truce_end {
        some(TruceEnd { truce, fate: :paid }) =>
          usual + [Remark { child: truce.seller, mood: :glad, words: "Thanks! +{2 * truce.price}" }]
        some(TruceEnd { truce, fate: :broken }) => [
          Remark { child, mood: :sly, words: "What truce?" },
          Remark { child: truce.asker, mood: :cross, words: "You promised!" },
          Remark { child: truce.partner, mood: :cross },
        ]
        else => usual
      }
    }
    :shortened(_) => []
  }
}

fn refusal_remarks(refuser: Child, offerer: Child, reason: Reason) -> List<Remark> {
  mood: Mood = if reason == :distrust { :cross } else { :calm }
  [
    Remark { child: refuser, mood, words: refusal_words(reason) },
    Remark { child: offerer, mood: :worried },
  ]
}

fn move_remarks(child: Child, has_taken_corner: Bool, outcome: Outcome) -> List<Remark> {
  match outcome.deed {
    :swapped(partner, pay) => {
      points = pay - outcome.price_paid()
      [
        Remark { child, mood: :glad, words: "Made it! +{points}" },
        Remark { child: partner, mood: :glad, words: "Hooray! +{points}" },
      ]
    }
    :broke(partner, 0) => [
      Remark { child, mood: :sly, words: "Changed my mind!" },
      Remark { child: partner, mood: :cross, words: "You promised!" },
    ]
    :broke(partner, taken) => [
      Remark { child, mood: :sly, words: "Fooled you! +{taken}" },
      Remark { child: partner, mood: :cross, words: "You promised! −{taken}" },
    ]
    :unbound if has_taken_corner => [Remark { child, mood: :glad, words: "My corner!" }]
    :unbound | :running(_) => []
  }
}

// `accept` goes on the button that says yes.
pub data Question { title: Text, detail: Text, accept: Text }

pub fn finish_question(game: Game, last: Rounds) -> Question {
  why = if last > game.board.round() + 1 {
    "A swap that’s 100% likely may need until then. "
  } else {
    ""
  }

  warnings = ending.falls(game, last).map(fall => {
    pair = names([fall.pair.first, fall.pair.second])
    "{pair}’s swap would fall from {fall.from}% to {fall.to}%. "
  })

  Question {
    title: "Make round {last} the last?",
    detail: "{why}{warnings.join("")}The bell will ring at the end of that round, and the most points will win. This can’t be undone.",
    accept: "Finish after round {last}",
  }
}
