import widgets/tooltips
import ./chalkboard { Chalkboard }
import ./friendships { Friendships }
import ./lobby { Lobby }
import ./playground { Playground }
import ./results { Results }
import ./session
import ./story { Story }
import ./toolbar { Toolbar }
import ./turn { Turn }

view Page() {
  <div class="page light">
    <header class="masthead">
      <h1>"Five Children, " <span>"Four Corners"</span></h1>
      <Toolbar/>
    </header>
    <main>
      <Playground game={session.game}/>
      <div class="panels" tabindex="-1">
        if not session.has_begun {
          <Lobby/>
        } else {
          if session.game.board.is_over() {
            <Results game={session.game}/>
          } else {
            <Turn game={session.game}/>
          }
          <Chalkboard game={session.game}/>
          <div class="history">
            <Friendships tally={session.game.tally}/>
            <Story events={session.game.events}/>
          </div>
        }
      </div>
    </main>
    <tooltips.Tooltips/>
  </div>
}
