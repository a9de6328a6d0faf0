.results { min-height: var(--top-panel-height); align-content: space-between; }
h2 { font-size: 1.6rem; }
dl { display: grid; grid-auto-columns: 1fr; grid-auto-flow: column; gap: 0.45rem; margin: 0; }
dl div {
  display: block;
  padding: 0.4rem 0.6rem;
  border-radius: var(--radius);
  background: var(--paper);
}
dt, dd { margin: 0; font-size: 0.85rem; }
.holders { font-size: 1rem; font-weight: 700; }

.podium {
  position: absolute;
  z-index: 2;
  inset: 0;
  width: 100%;
  height: 100%;
  border-radius: 1.25rem;
  background: radial-gradient(circle at 50% 40%, #6d7c92, #333c49 75%);
  animation: appear 0.6s 1.2s backwards;
}
rect { fill: var(--shirt); }
text { fill: var(--ink); font-size: 36px; font-weight: 700; text-anchor: middle; }
.score { font-size: 70px; }
.crown { fill: #ffd84d; }

@keyframes appear { from { opacity: 0; } }
