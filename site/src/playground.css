.playground {
  position: relative;
  align-self: start;
  aspect-ratio: 1;
  container-type: inline-size;
  user-select: none;
}
.playground > svg {
  position: absolute;
  inset: 0;
  width: 100%;
  height: 100%;
  border-radius: 1.25rem;
}
.cast { will-change: transform; }
@media (prefers-reduced-motion: no-preference) { .player { transition: transform 0.26s linear; } }
.tag { fill: var(--shirt); }
.name { fill: var(--ink); font-size: 20px; font-weight: 700; text-anchor: middle; }
.spotlight { fill: var(--shirt); opacity: 0.3; }

.promise {
  fill: none;
  stroke: var(--shirt);
  stroke-width: 8;
  stroke-linecap: round;
  stroke-dasharray: 1 16;
}

.target {
  --tone: #fff3b8;
  position: absolute;
  width: 9.5%;
  height: 9.5%;
  min-height: 0;
  padding: 0;
  border: 0.55cqw solid var(--tone);
  border-radius: 50%;
  background: color-mix(in srgb, var(--tone) 18%, transparent);
  box-shadow: 0 0 2cqw color-mix(in srgb, var(--tone) 55%, transparent);
  translate: -50% -50%;
  cursor: pointer;
}
.target.corner { width: 13%; height: 13%; background: none; }
.target.good { --tone: var(--chalk-good); }
.target.bad { --tone: var(--chalk-bad); }

/* A runner may have a dozen moves, so the lesser ones show only their badges. */
.target.quiet:not(:hover, :focus-visible) { border-color: transparent; background: none; box-shadow: none; }
.target.quiet span { top: 50%; left: 50%; translate: -50% -50%; }

.target:is(:hover, :focus-visible) { background: color-mix(in srgb, var(--tone) 50%, transparent); }
.target:focus-visible { outline: 3px solid #fff; outline-offset: 2px; }
.target span {
  position: absolute;
  top: -1.6cqw;
  left: 68%;
  padding: 0 0.4em;
  border-radius: 1em;
  background: var(--tone);
  color: var(--ink);
  font-size: max(2.3cqw, 0.7rem);
  font-weight: 700;
  white-space: nowrap;
}

@media (prefers-reduced-motion: no-preference) {
  .promise polyline { animation: march 0.7s linear infinite; }
}
@keyframes march { to { stroke-dashoffset: -17; } }

/* A bubble is centered on its speaker if there's room, and its tail points there either way. */
.bubble {
  --speaker: calc(var(--across) * 1cqw);
  --tail: clamp(100% - (100cqw - var(--speaker)), 50%, var(--speaker));
  position: absolute;
  left: var(--speaker);
  margin: 0;
  padding: 0.25em 0.6em;
  border: 0.4cqw solid var(--shirt);
  border-radius: 1em;
  background: #fff;
  color: var(--ink);
  font-size: 2.6cqw;
  font-weight: 700;
  line-height: 1.3;
  white-space: nowrap;
  pointer-events: none;
  translate: calc(-1 * var(--tail)) calc(-100% - 10.2cqw);
}
.bubble::after {
  content: "";
  position: absolute;
  top: 100%;
  left: calc(var(--tail) - 0.5em);
  border: 0.5em solid transparent;
  border-top-color: var(--shirt);
}
.bubble.under { translate: calc(-1 * var(--tail)) 9.5cqw; }
.bubble.under::after { top: -1em; rotate: 180deg; }

@media (prefers-reduced-motion: no-preference) { .bubble { animation: pop 0.2s ease-out; } }
@keyframes pop { from { scale: 0.5; opacity: 0; } }
