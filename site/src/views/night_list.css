#tonight { gap: 0; font-family: var(--font-heading); color: var(--faint); }
#tonight :global(svg) { margin-left: 0.3rem; }

.nights { display: grid; gap: 0.4rem; }

.night {
  display: grid;
  grid-template-columns: 2rem 1fr auto auto auto;
  align-items: center;
  padding: 0.7rem 0.9rem;
  border: 1px solid var(--edge);
  border-radius: 6px;
  font: 1.1rem var(--font-heading);
  text-align: start;
  cursor: pointer;
}

.night:hover, .night.tonight { border-color: var(--gold); }
.night b { color: var(--gold); }

.flame { display: flex; color: var(--edge); }
.flame.won { color: var(--gold); }
.flame.won :global(svg) { fill: currentColor; }

@media (max-width: 62rem) {
  .title { display: none; }
}
