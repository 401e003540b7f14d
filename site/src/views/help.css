.help { width: min(38rem, 100vw - 2.5rem); max-width: none; }
h2 { outline: none; }
b { color: var(--gold); font-weight: 600; }
p { color: var(--ink); }
