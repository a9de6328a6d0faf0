import ./board { Board }
import ./playground { Playground }

view Page() {
  <div class="page light">
    <header class="masthead">
      <h1>"Five Children, " <span>"Four Corners"</span></h1>
    </header>
    <main>
      <Playground board={Board(:effie, 15, 1)}/>
    </main>
  </div>
}
