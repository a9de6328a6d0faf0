.toolbar { display: flex; outline: none; }
[aria-pressed="true"] { background: var(--slate); color: #fff; }

@media (width < 30rem) { button { padding-inline: 0.45rem; } }
