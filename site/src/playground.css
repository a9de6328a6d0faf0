.playground { position: relative; aspect-ratio: 1; container-type: inline-size; user-select: none; }
.playground > svg { position: absolute; inset: 0; width: 100%; height: 100%; border-radius: 1.25rem; }
.cast { will-change: transform; }
@media (prefers-reduced-motion: no-preference) { .player { transition: transform 0.26s linear; } }
.tag { fill: var(--shirt); }
.name { fill: var(--ink); font-size: 21px; font-weight: 700; text-anchor: middle; }
