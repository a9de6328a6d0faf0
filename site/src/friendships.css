.friendships { align-content: center; justify-items: center; gap: 0.2rem; padding: 0.5rem; }
svg { width: 100%; max-width: 9.5rem; }
p { display: flex; gap: 0.6rem; font-size: 0.75rem; font-weight: 700; white-space: nowrap; }
polygon { fill: var(--paper); }
.bond { stroke: currentColor; }
span { border-bottom: 2px solid; }
.allied { color: var(--good); }
.shaky { color: #96650a; stroke-dasharray: 6 8; border-bottom-style: dotted; }
.soured { color: var(--bad); stroke-dasharray: 22 10; border-bottom-style: dashed; }
