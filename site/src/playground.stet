// The picture of the match.
import ./advice { Advice, advise }
import ./board { Board, Promise, Truce }
import ./children { Child }
import ./figure { Figure, Mood }
import ./game { Game }
import ./layout
import ./narration { Remark }
import ./results { Podium }
import ./scenery { Scenery }
import ./session
import ./yard { Spot }

pub view Playground(game: Game) {
  live board = game.board
  live spots = layout.shown_spots(@board, session.stride)

  <div class="playground">
    // The scenery has a picture to itself, so that its filter isn't redrawn when a child moves.
    <svg viewBox="-500 -500 1000 1000" aria-hidden="true"><Scenery/></svg>
    <svg class="cast" viewBox="-500 -500 1000 1000" role="group" aria-label="The playground">
      for child in Child.all {
        promise = @board.promise(child) else continue
        <PromiseTrail child={child} from={@spots[Int(child)]} promise={promise}/>
      }
      if @board.truce is some(truce) { <TruceSign board={@board} truce={truce}/> }
      for child in Child.all {
        <Player
          board={@board}
          child={child}
          mood={mood_of(child, @board, session.remarks)}
          place={layout.standing_point(@spots, child)}
          scale={layout.scale(@spots, child)}
        />
      }
    </svg>
    <Bubbles key={game.events.size} remarks={session.remarks} spots={@spots}/>
    if session.awaits_person and game.awaited == :mover and not @board.is_sitting(@board.mover()) {
      badges = layout.badge_points(@spots)
      for to in @board.moves() {
        <Target move={advise(@board, to)} badge={badges[Int(to)]}/>
      }
    }
    if @board.is_over() { <Podium board={@board}/> }
  </div>
}

view Player(board: Board, child: Child, mood: Mood, place: layout.Point, scale: F64) {
  live is_mover = session.has_begun and not board.is_over() and child == board.mover()
  live is_running = @is_mover and session.stride is not none

  <g
    class="player child-{child.name}"
    role="img"
    aria-label="{child.label} is at {board.spot(child).label}"
    style.transform="translate({place.x}px, {place.y + layout.feet_offset}px) scale({scale})"
  >
    if @is_mover { <circle class="spotlight" cy="-42" r="82"/> }
    <Figure child={child} mood={mood} is_running={@is_running}/>
    <rect class="tag" x="-45" y="8" width="90" height="28" rx="14"/>
    <text class="name" y="29">"{child.label} {board.score(child)}"</text>
  </g>
}

// A trail along the way that a child has promised to run, and a ring round the corner at its end.
view PromiseTrail(child: Child, from: Spot, promise: Promise) {
  live points = ([from] + yard.route(from, promise.goal)).map(layout.point)
  live end = layout.point(promise.goal)

  // Each child's trail is set a little to one side, so that partners' trails don't hide each other.
  live shift = if Int(promise.goal) < Int(promise.home) { 13 } else { -13 }

  <g class="promise child-{child.name}">
    <polyline
      points={@points.map(point => "{point.x},{point.y}").join(" ")}
      transform="translate({@shift} {@shift})"
    />
    <circle cx={@end.x} cy={@end.y} r="73"/>
  </g>
}

// A placard on the grass, and a ring in the seller's color round each corner that the truce closes.
view TruceSign(board: Board, truce: Truce) {
  Truce { seller, asker, partner, price } = truce
  Promise { home, goal, .. } = board.promise(asker) else return

  <g
    class="truce child-{seller.name}"
    role="img"
    aria-label="{seller.label} has promised to keep out of {home.label} and {goal.label}, for {price} each from {asker.label} and {partner.label}"
  >
    for corner in [home, goal] {
      <circle cx={layout.point(corner).x} cy={layout.point(corner).y} r="88"/>
    }
    <rect x="-350" y="446" width="700" height="48" rx="24"/>
    <text y="481">
      "{seller.label}’s truce: {price} each from {asker.label} and {partner.label}"
    </text>
  </g>
}

view Target(move: Advice, badge: layout.Point) {
  live place = layout.point(move.to)

  <button
    class="plain target {move.tone.name}"
    class.quiet={move.tone == :bad and not move.to.is_corner()}
    class.corner={move.to.is_corner()}
    style.left="{layout.percent(@place.x)}%"
    style.top="{layout.percent(@place.y)}%"
    aria-label="{move.title}. {move.effect}"
    data-tip="{move.title}. {move.effect}"
    on.click={session.play(:move(move.to))}
  >
    if not move.badge.is_empty() {
      <span style.--right="{badge.x - @place.x}" style.--down="{badge.y - @place.y}">
        {move.badge}
      </span>
    }
  </button>
}

view Bubbles(remarks: [Remark], spots: [Spot]) {
  for i, remark in remarks {
    if remark.words.is_empty() { continue }
    place = layout.speaking_point(spots, remark.child)
    first = layout.speaking_point(spots, remarks[0].child)

    // A reply goes under its speaker if it would cover the words that it answers.
    <p
      class="bubble child-{remark.child.name}"
      class.under={i > 0 and (place.x - first.x).abs() < 300.0 and place.y == first.y}
      style.--across="{layout.percent(place.x)}"
      style.top="{layout.percent(place.y)}%"
    >
      {remark.words}
    </p>
  }
}

// A child who has nothing to react to looks worried while out on a promise.
fn mood_of(child: Child, board: Board, remarks: [Remark]) -> Mood {
  if remarks.first_where(remark => remark.child == child) is some(remark) { return remark.mood }
  if board.promise(child) is not none and not board.spot(child).is_corner() {
    :worried
  } else {
    :calm
  }
}
