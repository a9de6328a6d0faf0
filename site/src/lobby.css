.lobby {
  grid-row: 1 / -1;
  align-content: space-between;
  gap: 1rem;
  padding: clamp(0.9rem, 2vw, 1.5rem);
}
h2 { font-size: 1.45rem; }
ul { display: grid; gap: 0.7rem; margin: 0; padding: 0; }
li { --portrait: 3.2rem; display: flex; align-items: center; gap: 0.7rem; }
.who { display: grid; flex: 1; line-height: 1.3; }
.choices {
  display: flex;
  flex-wrap: wrap;
  align-items: end;
  justify-content: space-between;
  gap: 0.75rem;
}
.segmented { flex: none; }
[aria-pressed="true"] { background: var(--slate); color: #fff; }
.begin { min-height: 3rem; font-size: 1.1rem; font-weight: 700; }

@media (width < 22.5rem) { li { --portrait: 2.4rem; gap: 0.45rem; } }
