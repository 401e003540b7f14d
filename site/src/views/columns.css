.selves {
  display: flex;
  justify-content: safe center;
  gap: 0.75rem;
  min-height: 0;
  padding: 0 1rem 1rem;
  overflow-x: auto;
  scroll-snap-type: x proximity;
  container-type: inline-size;
}

article {
  flex: 1 1 0;
  display: grid;
  grid-template: "name" auto "prose" minmax(5rem, 1fr) "pockets" auto "offers" auto / minmax(0, 1fr);
  min-width: 16.5rem;
  max-width: 58rem;
  overflow-y: auto;
  border-top: 2px solid var(--voice);
  border-radius: 2px 2px 8px 8px;
  background: linear-gradient(color-mix(in srgb, var(--voice) 9%, var(--panel)), var(--panel) 9rem);
  scroll-snap-align: center;
  animation: appear 0.6s;
}

/* While there's room, a self's choices stand beside its story. */
@container (min-width: 44rem) {
  article:only-child { grid-template: var(--side-by-side); }
}

@container (min-width: 70rem) {
  .selves:not(:has(> :nth-child(3))) article { grid-template: var(--side-by-side); }
}

.selves {
  --side-by-side: "name offers" auto "prose offers" minmax(5rem, 1fr) "pockets offers" auto
    / minmax(0, 1fr) minmax(15rem, 34%);
}

h2 {
  grid-area: name;
  margin: 0;
  padding: 0.5rem 1rem 0;
  color: var(--voice);
  font-size: 1.15rem;
}

h2 small { color: var(--faint); font-size: 0.9rem; font-style: italic; font-weight: 400; }

.prose {
  grid-area: prose;
  overflow-y: auto;
  padding: 0.5rem 1rem 0;
  line-height: 1.42;
  mask-image: linear-gradient(transparent, black 1rem);
  outline-offset: -2px;
}

.prose p { margin: 0 0 0.55rem; color: var(--faint); animation: appear 0.6s; }
.prose p:nth-last-child(-n + 2) { color: var(--ink); }
.prose b { color: var(--voice); font-weight: 600; }
.prose p.glass { color: var(--glass); font-style: italic; }
.prose p.memory { padding-left: 0.7rem; border-left: 2px solid var(--voice); color: var(--ink); }

.pockets {
  grid-area: pockets;
  display: flex;
  flex-wrap: wrap;
  gap: 0.25rem;
  margin: 0;
  padding: 0.4rem 0.75rem 0.5rem;
  font: 0.76rem/1.2 var(--font-sans);
}

.pockets:empty { padding-block: 0.2rem; }

.pockets li {
  display: flex;
  align-items: center;
  gap: 0.3rem;
  margin: 0;
  padding: 0.15rem 0.5rem;
  border: 1px solid var(--edge);
  border-radius: 1rem;
}

.pockets .known { border-color: transparent; background: #fff1; color: var(--glass); }
.pockets .disputed { border-color: var(--alarm); }
.pockets i { color: var(--alarm); }

.offers {
  grid-area: offers;
  display: grid;
  align-content: start;
  gap: 0.25rem;
  padding: 0.6rem 0.75rem 0.75rem;
  outline: none;
}

.offer {
  display: grid;
  grid-template-columns: auto 1fr auto;
  align-items: center;
  gap: 0.55rem;
  padding: 0.4rem 0.6rem;
  border: 1px solid var(--edge);
  border-radius: 6px;
  font: 0.86rem/1.25 var(--font-sans);
  text-align: start;
  cursor: pointer;
  transition: background 0.15s, border-color 0.15s;
}

.offer:enabled:hover { border-color: var(--voice); background: color-mix(in srgb, var(--voice) 14%, transparent); }
.offer.momentous:enabled { border-color: var(--voice); background: var(--voice); color: #1a1020; font-weight: 600; }
.offer.momentous:enabled:hover { filter: brightness(1.12); }
.offer:disabled { border-style: dashed; color: var(--faint); opacity: 1; cursor: not-allowed; }
.offer.advised { box-shadow: 0 0 0 2px var(--night), 0 0 0 4px var(--ink), 0 0 1.2rem var(--gold); }
.offer small { display: block; font-size: 0.74rem; font-style: italic; }
.cost { font-size: 0.75rem; opacity: 0.7; }

@keyframes appear { from { opacity: 0; } }

@media (pointer: coarse) {
  .offer { min-height: 2.6rem; }
}
