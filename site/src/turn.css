.turn { min-height: var(--top-panel-height); outline: none; }
.turn.yours { box-shadow: 0 0 0 3px var(--shirt); }
header { --portrait: 3rem; display: flex; align-items: center; gap: 0.7rem; }
hgroup { flex: 1; gap: 0; }
h2 { font-size: 1.25rem; }
.round, .hint, .caution, .key, .promises { color: #675f52; font-size: 0.9rem; }
.round { display: flex; align-items: center; gap: 0.6rem; white-space: nowrap; }
.round progress { flex: 1; width: 0; max-width: 6rem; height: 0.4rem; }
.warning { color: var(--bad); font-size: 0.9rem; font-weight: 700; }
.promises { text-align: center; }
.key .good { color: var(--good); }
.key .bad { color: var(--bad); }

.lineup {
  --portrait: 2.5rem;
  display: grid;
  grid-template-columns: repeat(5, 1fr);
  margin: 0;
  padding: 0;
}
.lineup li {
  display: grid;
  justify-items: center;
  margin: 0;
  padding: 0.4rem 0;
  border-radius: var(--radius);
  line-height: 1.25;
}
.lineup [aria-current="true"] { background: color-mix(in srgb, var(--shirt) 30%, transparent); }

.die { width: 2.7rem; flex: none; fill: #fff; stroke: var(--ink); stroke-width: 2; }
.die path { stroke-width: 7; stroke-linecap: round; }

.options { display: grid; grid-template-columns: 1fr 1fr; gap: 0.45rem; }
.option {
  --portrait: 2.3rem;
  justify-content: start;
  gap: 0.55rem;
  height: auto;
  min-height: 4.2rem;
  padding: 0.35rem 0.65rem;
  border: 2px solid #dfd2b0;
  background: var(--paper);
  text-align: start;
  white-space: normal;
}
.option:hover { border-color: currentColor; }
.option span { display: grid; line-height: 1.25; }
.option small { color: #574f44; font-weight: 400; }
.option.good { border-color: #9bd3b1; background: #e7f7ec; color: var(--good); }
.option.bad { border-color: #f0b3a9; background: #fdece8; color: var(--bad); }

@media (width >= 30rem) { .prices { grid-template-columns: repeat(4, 1fr); } }
@media (width < 30rem) { .option :global(svg) { display: none; } }
@media (width < 22.5rem) { .lineup small { font-size: 0.7rem; } }
@media (prefers-reduced-motion: no-preference) { .die { animation: tumble 0.35s ease-out; } }
@keyframes tumble { from { transform: rotate(-180deg) scale(0.5); } }
