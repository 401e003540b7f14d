.offers {
  grid-area: offers;
  display: flex;
  flex-wrap: wrap;
  align-content: start;
  gap: 0.25rem;
  padding: 0.4rem 0.75rem 0.6rem;
  outline: none;
}

.offer {
  flex: 1 1 100%;
  display: grid;
  grid-template-columns: auto 1fr auto;
  align-items: center;
  gap: 0.45rem;
  padding: 0.35rem 0.6rem;
  border: 1px solid var(--edge);
  border-radius: 6px;
  font: 0.86rem/1.25 var(--font-sans);
  text-align: start;
  cursor: pointer;
  transition: background 0.15s, border-color 0.15s;
}

.offer.brief { flex-basis: auto; width: auto; }
.offer:enabled:hover { border-color: var(--voice); background: color-mix(in srgb, var(--voice) 14%, transparent); }
.offer.momentous:enabled { border-color: var(--voice); background: var(--voice); color: #1a1020; font-weight: 600; }
.offer.momentous:enabled:hover { filter: brightness(1.12); }
.offer:disabled { border-style: dashed; color: var(--faint); opacity: 1; cursor: not-allowed; }
.offer.advised { box-shadow: 0 0 0 2px var(--night), 0 0 0 4px var(--ink), 0 0 1.2rem var(--gold); }
.offer small { display: block; font-size: 0.74rem; font-style: italic; }
.cost { font-size: 0.75rem; opacity: 0.7; }

@media (min-width: 36rem) and (30rem <= height <= 44rem) {
  .offers { padding-block: 0.2rem 0.35rem; }
  .offer { padding-block: 0.2rem; }
}

@media (pointer: coarse) {
  .offer { min-height: 2.6rem; }
}
