.story { position: relative; }
div {
  position: absolute;
  inset: 0.6rem 0.5rem 0.6rem 0.9rem;
  padding-bottom: 1rem;
  overflow-y: auto;
  overflow-anchor: none;
  color: #675f52;
  font-size: 0.87rem;
  line-height: 1.3;
  mask: linear-gradient(#000 85%, transparent);
}
/* The mask hides the log's own ring, so the panel wears it. */
.story:has(:focus-visible) { outline: 2px solid var(--primary-text); }
div p { padding-block: 0.15rem; }
.neutral:first-child { color: var(--ink); }
.good { color: var(--good); font-weight: 700; }
.bad { color: var(--bad); font-weight: 700; }
