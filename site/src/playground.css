.playground {
  position: relative;
  align-self: start;
  aspect-ratio: 1;
  container-type: inline-size;
  isolation: isolate;
  user-select: none;
}
.playground > svg {
  position: absolute;
  inset: 0;
  width: 100%;
  height: 100%;
  border-radius: 1.25rem;
}

/* From the ground up, there are the lit spots, the children, their words and the spots' badges. */
.cast { z-index: 1; will-change: transform; pointer-events: none; }
@media (prefers-reduced-motion: no-preference) { .player { transition: transform 0.26s linear; } }
.tag { fill: var(--shirt); }
.name { fill: var(--ink); font-size: 20px; font-weight: 700; text-anchor: middle; }
.spotlight { fill: var(--shirt); opacity: 0.3; }

.promise {
  fill: none;
  stroke: var(--shirt);
  stroke-width: 8;
  stroke-linecap: round;
  stroke-dasharray: 1 16;
}

.truce circle { fill: none; stroke: var(--shirt); stroke-width: 7; }
.truce rect { fill: #fff; stroke: var(--shirt); stroke-width: 6; }
.truce text { fill: var(--ink); font-size: 31px; font-weight: 700; text-anchor: middle; }

/* A target is centered by its margin, since `translate` would take its badge under the children too. */
.target {
  --tone: #fff3b8;
  --size: 9.5cqw;
  position: absolute;
  width: var(--size);
  height: var(--size);
  min-height: 0;
  margin: calc(var(--size) / -2);
  padding: 0;
  border: 0.55cqw solid var(--tone);
  border-radius: 50%;
  background: color-mix(in srgb, var(--tone) 18%, transparent);
  box-shadow: 0 0 2cqw color-mix(in srgb, var(--tone) 55%, transparent);
  cursor: pointer;
}
.target.corner { --size: 13cqw; border-width: 0.9cqw; }
.target.good { --tone: var(--chalk-good); }
.target.bad { --tone: var(--chalk-bad); }

/* A runner may have a dozen moves that only break the promise, so those show just a cross. */
.target.quiet:not(:hover, :focus-visible) { border-color: transparent; background: none; box-shadow: none; }
.target.quiet span { background: var(--asphalt); color: var(--tone); }

.target:is(:hover, :focus-visible) { background: color-mix(in srgb, var(--tone) 50%, transparent); }
.target:focus-visible { outline: 3px solid #fff; outline-offset: 2px; }

/* A badge has to fit the room that layout.stet leaves for it, in which 10 units are 1cqw. */
.target span {
  position: absolute;
  z-index: 3;
  top: calc(50% + var(--down) * 0.1cqw);
  left: calc(50% + var(--right) * 0.1cqw);
  min-width: 1.2em;
  padding: 0 0.15em;
  border-radius: 1em;
  background: var(--tone);
  color: var(--ink);
  font-size: min(3.3cqw, 1.2rem);
  font-weight: 700;
  line-height: 1.2;
  text-align: center;
  white-space: nowrap;
  translate: -50% -50%;
}

@media (prefers-reduced-motion: no-preference) {
  .promise polyline { animation: march 0.7s linear infinite; }
}
@keyframes march { to { stroke-dashoffset: -17; } }

/* A bubble is centered on its speaker if there's room, and its tail points there either way. */
.bubble {
  --speaker: calc(var(--across) * 1cqw);
  --tail: clamp(100% - (100cqw - var(--speaker)), 50%, var(--speaker));
  position: absolute;
  z-index: 2;
  left: var(--speaker);
  margin: 0;
  padding: 0.25em 0.6em;
  border: 0.4cqw solid var(--shirt);
  border-radius: 1em;
  background: #fff;
  color: var(--ink);
  font-size: 2.6cqw;
  font-weight: 700;
  line-height: 1.3;
  white-space: nowrap;
  pointer-events: none;
  translate: calc(-1 * var(--tail)) calc(-100% - 10.2cqw);
}
.bubble::after {
  content: "";
  position: absolute;
  top: 100%;
  left: calc(var(--tail) - 0.5em);
  border: 0.5em solid transparent;
  border-top-color: var(--shirt);
}
.bubble.under { translate: calc(-1 * var(--tail)) 9.5cqw; }
.bubble.under::after { top: -1em; rotate: 180deg; }

@media (prefers-reduced-motion: no-preference) { .bubble { animation: pop 0.2s ease-out; } }
@keyframes pop { from { scale: 0.5; opacity: 0; } }
