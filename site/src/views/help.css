h2 { outline: none; }
b { color: var(--gold); font-weight: 600; }
p { color: var(--ink); }
