#tonight { gap: 0; font-family: var(--font-heading); color: var(--faint); }
#tonight :global(svg) { margin-left: 0.3rem; }

.nights { display: grid; gap: 0.4rem; }

.night {
  display: grid;
  grid-template-columns: 2rem 1fr auto auto auto;
  align-items: center;
  padding: 0.7rem 0.9rem;
  border: 1px solid var(--edge);
  border-radius: 6px;
  font: 1.1rem var(--font-heading);
  text-align: start;
  cursor: pointer;
}

.night:hover, .night.tonight { border-color: var(--gold); }
.night b { display: flex; color: var(--gold); }

.flame { display: flex; color: var(--edge); }
.flame.won { color: var(--gold); }
.flame.won :global(svg) { fill: currentColor; }

.count { margin: 0.4rem 0 0; color: var(--faint); font-style: italic; text-align: end; }

form { display: grid; grid-template-columns: auto minmax(0, 1fr) auto; align-items: center; gap: 0.4rem 0.6rem; margin-top: 0.6rem; }
form p { grid-column: 1 / -1; margin: 0; color: var(--alarm); }

@media (max-width: 62rem) {
  .title { display: none; }
}
