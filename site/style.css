@import "stet/look";

@palette { color: #c8452f; gray: warm }

:root {
  --ink: #2a2622;
  --paper: #fbf3df;
  --asphalt: #464f5c;
  --slate: #274238;
  --good: #1b7346;
  --bad: #b83222;
  --chalk-good: #9df0b8;
  --chalk-bad: #ff9d8f;
  --radius: 0.7rem;
  --font-sans: ui-rounded, "SF Pro Rounded", Nunito, "Trebuchet MS", "Liberation Sans", sans-serif;
  --font-heading: "Chalkboard SE", var(--font-sans);
}

.child-ada { --shirt: #ffc93c; --skin: #a86b43; --hair: #21140e; }
.child-bo { --shirt: #6cbcff; --skin: #f3cda2; --hair: #191a22; }
.child-cleo { --shirt: #ff8fae; --skin: #fbd9c0; --hair: #c9501f; }
.child-dev { --shirt: #62d9a0; --skin: #c88d5c; --hair: #291c14; }
.child-effie { --shirt: #c2a3ff; --skin: #f8d3b4; --hair: #efbf4c; }

/* The panels grow with the playground on a large screen. */
html { font-size: clamp(100%, min(2vh, 1.15vw), 160%); }
html, body { background: var(--paper); color: var(--ink); }

/* Otherwise the browser scrolls the page by itself, to follow a line that moves in the turn's panel. */
body { overflow-anchor: none; }

/* The playground is as large as the window's height allows, and the panels take the rest. */
.page {
  --yard: clamp(26rem, 100dvh - 5.5rem, 58rem);
  max-width: calc(var(--yard) + 38rem);
  margin-inline: auto;
  background: none;
  padding: 0 1.25rem 1.25rem;
}

.masthead {
  display: flex;
  flex-wrap: wrap;
  align-items: center;
  justify-content: space-between;
  min-height: 4rem;
}
.masthead h1 { margin: 0; font-size: clamp(1rem, 4.2vw, 1.8rem); font-weight: 800; }
.masthead h1 span { color: var(--primary-text); }

main { display: grid; grid-template-columns: minmax(0, var(--yard)) minmax(25rem, 1fr); gap: 1rem; }

.panels {
  /* Every turn's panel and the results share this height, so that the tally below them stays still. */
  --top-panel-height: 15.9rem;
  display: grid;
  grid-template-rows: auto auto 1fr;
  grid-template-columns: minmax(0, 1fr);
  gap: 0.7rem;
  outline: none;
}
.panel {
  display: grid;
  gap: 0.55rem;
  align-content: start;
  padding: 0.8rem 1rem;
  border-radius: 1.25rem;
  background: #fffdf7;
  box-shadow: 0 0 0 1px #e6dabb;
}
.panel :is(h2, h3, p) { margin: 0; }
.history { display: grid; grid-template-columns: auto minmax(0, 1fr); gap: 0.7rem; }

@media (width < 54rem) {
  .page { max-width: 40rem; padding: 0 0.5rem 1rem; }
  .masthead { min-height: 3rem; }
  main { grid-template-columns: minmax(0, 1fr); gap: 0.6rem; }
}
