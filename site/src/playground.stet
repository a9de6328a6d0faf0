// The picture of the match.
import ./board { Board }
import ./children { Child }
import ./figure { Figure }
import ./game { Game }
import ./layout
import ./scenery { Scenery }
import ./session

pub view Playground(game: Game) {
  <div class="playground">
    // The scenery has a picture to itself, so that its filter isn't redrawn when a child moves.
    <svg viewBox="-500 -500 1000 1000" aria-hidden="true"><Scenery/></svg>
    <svg class="cast" viewBox="-500 -500 1000 1000" role="group" aria-label="The playground">
      for child in Child.all { <Player board={game.board} child={child}/> }
    </svg>
  </div>
}

view Player(board: Board, child: Child) {
  live place = layout.standing_point(layout.shown_spots(board, session.stride), child)
  live is_running = child == board.mover() and session.stride is not none

  <g
    class="player child-{child.name}"
    role="img"
    aria-label="{child.label} is at {board.spot(child).label}"
    style.transform="translate({@place.x}px, {@place.y + 22.0}px)"
  >
    <Figure child={child} mood={:calm} is_running={@is_running}/>
    <rect class="tag" x="-31" y="8" width="62" height="27" rx="13"/>
    <text class="name" y="29">{child.label}</text>
  </g>
}
