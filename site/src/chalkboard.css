.chalkboard {
  --background: var(--slate);
  --card: var(--slate);
  --muted: var(--slate);
  --foreground: #f4f3ea;
  --muted-foreground: #c2d2c8;
  --border: #ffffff1f;
  gap: 0.3rem;
  padding: 0.4rem 0.8rem 0.6rem;
  background: var(--slate);
  color: var(--foreground);
  box-shadow: inset 0 0 0 4px #b88a55;
}
.chalkboard :global(div) { border: 0; }
.chalkboard :global(table) { color: inherit; }
.chalkboard :global(:is(th, td)) {
  height: 2rem;
  padding: 0 0.15rem;
  background: none;
  text-align: center;
}
.chalkboard :global(th:first-child) { text-align: start; }

.chalkboard th { padding-block: 0.25rem; color: var(--foreground); line-height: 1.15; white-space: normal; }
.judge b { display: block; color: var(--shirt); }
@media (width < 30rem) { .chalkboard th:first-child { width: 4.6rem; } }

.who { --portrait: 1.6rem; display: flex; align-items: center; gap: 0.4rem; font-weight: 700; }
.points { color: #ffe08a; font-size: 1.2rem; }
.memory {
  display: inline-flex;
  flex-wrap: wrap;
  align-items: center;
  justify-content: center;
  gap: 0 0.15rem;
  vertical-align: middle;
}
.trust { color: var(--muted-foreground); font-size: 0.8rem; }
.soured .trust { color: var(--chalk-bad); font-weight: 700; }
.marks { height: 1.2rem; stroke: var(--chalk-bad); stroke-width: 2.6; stroke-linecap: round; }
.legend { color: var(--muted-foreground); font-size: 0.78rem; line-height: 1.3; }
.legend b { color: var(--chalk-bad); }
