.help { width: 52rem; max-width: calc(100vw - 1.5rem); }
h2 { font-size: 1.5rem; outline: none; }
.topics {
  display: grid;
  grid-template-columns: repeat(auto-fit, minmax(min(18rem, 100%), 1fr));
  gap: 1rem 1.75rem;
  margin-block: 1rem;
}
h3 { margin: 0 0 0.2rem; color: var(--primary-text); }
.topics p { margin: 0; }
