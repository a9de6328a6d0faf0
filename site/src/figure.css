path { stroke-linecap: round; stroke-linejoin: round; }
.portrait { width: var(--portrait, 2rem); height: var(--portrait, 2rem); flex: none; }
.shadow { fill: #0004; }
.skin { fill: var(--skin); }
.hair { fill: var(--hair); }
.shirt { fill: var(--shirt); }
.cap { fill: #1d8f63; }
.arms, .leg { fill: none; stroke: var(--skin); stroke-width: 9; }
.cheeks { stroke: #f2606055; stroke-width: 9; }
.eyes { stroke: #24180f; stroke-width: 6; }
.features { fill: none; stroke: #24180f; stroke-width: 2.8; }
.mouth-glad { fill: #fff; }

@media (prefers-reduced-motion: no-preference) {
  .running .body { animation: hop 0.13s infinite alternate; }
  .running .leg { animation: hop 0.13s infinite alternate; }
  .running .other { animation-direction: alternate-reverse; }
}

@keyframes hop { to { transform: translateY(-7px); } }
