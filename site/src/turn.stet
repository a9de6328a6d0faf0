// The panel that says whose turn it is, and gives a person their choices.
import ./advice { advise }
import ./board { Board, Promise, Roll, Truce, prices, swap_points }
import ./chance { swap_chance }
import ./children { Child, child_count }
import ./figure { Portrait }
import ./game { Game }
import ./session

pub view Turn(game: Game) {
  live mover = game.board.mover()

  <section
    class="panel turn child-{game.actor().name}"
    class.yours={session.awaits_person}
    aria-label="This turn"
    tabindex="-1"
  >
    <header>
      <Portrait child={game.actor()}/>
      <hgroup>
        <h2>
          match game.awaited {
            :mover => "{@mover.label}’s turn"
            :swap_answer(asked) => "{asked.label}, will you swap with {@mover.label}?"
            :seller(seller) => "{seller.label}, will you offer a truce?"
            :truce_answer(
              truce, runner,
            ) => "{runner.label}, will you buy {truce.seller.label}’s truce for {truce.price}?"
          }
        </h2>
        <p class="round">
          <span>"Round {game.board.round()} of {game.board.rounds}"</span>
          <progress
            aria-hidden="true"
            value={game.board.turn}
            max={game.board.rounds * child_count}
          ></progress>
        </p>
      </hgroup>
      <Die key={game.board.turn} thrower={@mover} roll={game.board.roll}/>
    </header>
    <p class="sr-only" role="status">
      if session.awaits_person { "Over to you, {game.actor().label}." }
    </p>
    if not session.awaits_person {
      if session.is_paused {
        <button class="primary" on.click={session.toggle_pause()}>"Carry on"</button>
      } else {
        <Lineup mover={@mover}/>
      }
      <Promises board={game.board}/>
    } else {
      match game.awaited {
        :mover => if game.board.is_sitting(@mover) {
          <Offers game={game}/>
        } else {
          <Moves board={game.board}/>
        }
        :swap_answer(asked) => <Answers game={game} asked={asked}/>
        :seller(seller) => <Prices board={game.board} seller={seller}/>
        :truce_answer(truce, _) => <TruceAnswers game={game} truce={truce}/>
      }
    }
  </section>
}

table pips(roll: Roll) -> Str {
  1    => "M0 0h0"
  2    => "M-7 7h0M7-7h0"
  else => "M-9 9h0M0 0h0M9-9h0"
}

view Die(thrower: Child, roll: Roll) {
  <svg class="die" viewBox="-20 -20 40 40" role="img" aria-label="{thrower.label} threw {roll}">
    <rect x="-18" y="-18" width="36" height="36" rx="8"/>
    <path d={pips(roll)}/>
  </svg>
}

view Lineup(mover: Child) {
  <ol class="lineup" aria-label="Order of turns">
    for child in Child.all {
      <li class="child-{child.name}" aria-current={child == mover}>
        <Portrait child={child}/>
        <strong>{child.label}</strong>
        <small>
          if session.setup.is_person(child) { "person" } else { "computer" }
        </small>
      </li>
    }
  </ol>
}

view Promises(board: Board) {
  <div class="promises">
    if board.swaps().is_empty() { <p>"No swap is under way."</p> }
    for pair in board.swaps() key pair.first {
      Promise { home, goal, .. } = board.promise(pair.first) else continue
      <p>
        "{pair.first.label} and {pair.second.label} have promised to swap, for {swap_points(home, goal)} points each."
      </p>
    }
  </div>
}

fn terms(board: Board, partner: Child) -> Text {
  points = swap_points(board.spot(board.mover()), board.spot(partner))
  "{points} points each, {advice.odds(swap_chance(board, partner))}."
}

view Offers(game: Game) {
  live me = game.board.mover()
  live here = game.board.spot(@me)

  <Caution/>
  <div class="options">
    for partner in Child.all {
      if not game.allows(:ask(partner)) { continue }
      <Option
        title="Ask {partner.label} to swap"
        effect={terms(game.board, partner)}
        on.click={session.play(:ask(partner))}
      >
        <Portrait
          child={partner}
          mood={if game.tally.trusts(partner, @me) { :calm } else { :cross }}
        />
      </Option>
    }
    <Option
      title="Stay at {@here.label}"
      effect="Safe, but it earns nothing."
      on.click={session.play(:move(@here))}
    />
  </div>
}

view Answers(game: Game, asked: Child) {
  live asker = game.board.mover()
  live swaps = game.tally.swaps_by(@asker).with_noun("swap", "swaps")
  live breaks = game.tally.broken_by(@asker).with_noun("promise", "promises")

  <p class="hint">
    "{@asker.label} moves first, and so far has finished {@swaps} and broken {@breaks}."
  </p>
  <Caution/>
  <div class="options">
    <Option
      class="good"
      title="Accept"
      effect={terms(game.board, asked)}
      on.click={session.play(:accept)}
    />
    <Refuse/>
  </div>
}

view Prices(board: Board, seller: Child) {
  Promise { partner, home, goal } = board.promise(board.mover()) else return
  odds = advice.truce_odds(board, seller)

  <p class="hint">
    "If {board.mover().label} and {partner.label} both run, their swap is {odds.text}. "
    "You’d promise to keep out of {home.label} and {goal.label}."
  </p>
  <Caution/>
  if odds.is_needless
      and not [board.mover(), partner].all(runner => session.setup.is_person(runner)) {
    <p class="warning">"No computer child will buy a truce for this swap, since it needs none."</p>
  }
  <div class="options prices">
    for price in prices {
      <Option
        title="Offer a truce for {price}"
        effect="Pays you {2 * price} if they finish."
        on.click={session.play(:offer_truce(price))}
      />
    }
    <Option title="Pass" effect="You promise nothing." on.click={session.play(:pass)}/>
  </div>
}

view TruceAnswers(game: Game, truce: Truce) {
  live truces = game.tally.truces_by(truce.seller).with_noun("truce", "truces")
  live breaks = game.tally.broken_by(truce.seller).with_noun("promise", "promises")

  Promise { home, goal, .. } = game.board.promise(truce.asker) else return

  <p class="hint">
    "If you both run, your swap is {advice.truce_odds(game.board, truce.seller).text}. "
    "So far {truce.seller.label} has been paid for {@truces} and broken {@breaks}."
  </p>
  <Caution/>
  <div class="options">
    <Option
      class="good"
      title="Accept"
      effect="Costs you {truce.price} of your {swap_points(home, goal)} points, if the swap is completed."
      on.click={session.play(:accept)}
    />
    <Refuse/>
  </div>
}

// This goes once in each panel that gives odds.
view Caution() {
  <p class="caution">"Odds can fall if another swap begins."</p>
}

view Refuse() {
  <Option
    title="Refuse"
    effect="Saying no never goes on the tally."
    on.click={session.play(:refuse(:unsaid))}
  />
}

view Moves(board: Board) {
  <p class="hint">
    if board.must_retreat() {
      "Every corner is taken, so head for the yellow ring and wait. "
    }
    "Go up to {board.roll.with_noun("step", "steps")}, to any spot that’s lit."
  </p>
  <div class="options">
    for move in advice.main_moves(board).map(to => advise(board, to)) {
      <Option
        class={move.tone.name}
        title={move.title}
        effect={move.effect}
        on.click={session.play(:move(move.to))}
      />
    }
  </div>
  if board.promise(board.mover()) is not none {
    <p class="key">
      <b class="good">"✓"</b>" keeps your promise, and "<b class="bad">"✗"</b>" breaks it."
    </p>
  } else if board.is_seller(board.mover()) {
    <p class="key"><b class="bad">"✗"</b>" breaks your truce, and "<b>"★"</b>" leaves it."</p>
  }
}

view Option(title: Str, effect: Str, children: view(), ...button) {
  <button class="option" aria-label={title} aria-description={effect} ...>
    children()
    <span><strong>{title}</strong><small>{effect}</small></span>
  </button>
}
