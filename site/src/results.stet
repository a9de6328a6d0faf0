// The end of a match: a podium over the playground, and a panel of awards.
import ./board { Board, bell_points }
import ./children { Child, names }
import ./figure { Figure }
import ./game { Game }
import ./session
import ./standings

pub view Results(game: Game) {
  live winners = standings.winners(game.board)
  live holders = Child.all.filter(child => game.board.spot(child).is_corner())

  <section class="panel results" aria-label="Results">
    <div role="status">
      <h2>
        if @winners.size == 1 {
          "{names(@winners)} wins!"
        } else {
          "{names(@winners)} share the win!"
        }
      </h2>
    </div>
    <p class="bell">
      "The bell rang, with {bell_points} points for holding a corner: {names(@holders)}."
    </p>
    <dl>
      for award in standings.awards(game.tally) {
        <div>
          <dt>{award.title}</dt><dd class="holders">{names(award.holders)}</dd><dd>{award.feat}</dd>
        </div>
      }
    </dl>
    <div class="row">
      if @winners.first() is some(winner) {
        <button class="primary" on.click={session.begin_again(winner)}>
          "Again, with {winner.label} in the middle"
        </button>
      }
      <button on.click={session.leave()}>"Change players"</button>
    </div>
  </section>
}

// From left to right, the steps hold the fourth, second, first, third and fifth.
const step_positions = [0, -180, 180, -360, 360]

pub view Podium(board: Board) {
  <svg class="podium" viewBox="-500 -500 1000 1000" role="group" aria-label="The podium">
    for i in 0..45 {
      <g
        class="child-{Child.all[i % 5].name}"
        transform="translate({i * 211 % 920 - 460} {i * i * 37 % 300 - 470}) rotate({i * 47})"
      >
        <rect class="confetti" x="-10" y="-5" width="20" height="10" rx="3"/>
      </g>
    }
    for i, child in Child.all.sorted_by(child => -board.score(child)) key child {
      place = standings.place(board, child)
      top = place * 62 - 70
      <g
        class="step child-{child.name}"
        role="img"
        aria-label="{child.label} is number {place}, with {board.score(child)} points"
        transform="translate({step_positions[i]} {top})"
      >
        <rect x="-84" width="168" height={420 - top} rx="16"/>
        <text class="score" y="84">"{board.score(child)}"</text>
        <text y="134">{child.label}</text>
        <g transform="scale(1.8)">
          <Figure child={child} mood={if place == 1 { :glad } else { :calm }}/>
        </g>
        if place == 1 {
          <path class="crown" d="M-36-186l-8-52l26 22l18-34l18 34l26-22l-8 52z"/>
        }
      </g>
    }
  </svg>
}
