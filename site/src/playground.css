.playground { position: relative; aspect-ratio: 1; container-type: inline-size; user-select: none; }
.playground > svg { position: absolute; inset: 0; width: 100%; height: 100%; border-radius: 1.25rem; }
.cast { will-change: transform; }
.tag { fill: var(--shirt); }
.name { fill: var(--ink); font-size: 21px; font-weight: 700; text-anchor: middle; }
