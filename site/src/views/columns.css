.selves {
  display: flex;
  justify-content: safe center;
  align-items: start;
  gap: 0.75rem;
  padding: 0 1rem 0.6rem;
  overflow: auto;
  scroll-snap-type: x proximity;
  container-type: inline-size;
  --least-prose: 6rem;
  --side-by-side: "name offers" auto "prose offers" minmax(var(--least-prose), 1fr) "pockets offers" auto
    / minmax(0, 1fr) minmax(15.5rem, 34%);
}

article {
  flex: 1 1 0;
  display: grid;
  grid-template: "name" auto "prose" minmax(var(--least-prose), 1fr) "pockets" auto "offers" auto / minmax(0, 1fr);
  min-width: min(17.5rem, 82cqw);
  max-width: 54rem;
  min-height: 100%;
  border-top: 2px solid var(--voice);
  border-radius: 2px 2px 8px 8px;
  background: linear-gradient(color-mix(in srgb, var(--voice) 9%, var(--panel)), var(--panel) 9rem);
  scroll-snap-align: center;
  animation: appear 0.6s;
}

/* While there's room, a self's choices stand beside its story. */
@container (min-width: 44rem) {
  article:only-child { grid-template: var(--side-by-side); }
  article:only-child .prose { font-size: 1.17rem; }
}

@container (min-width: 70rem) {
  .selves:not(:has(> :nth-child(3))) article { grid-template: var(--side-by-side); }
}

.selves:has(> :nth-child(3)) .prose { font-size: 0.96rem; line-height: 1.35; }

h2 {
  grid-area: name;
  margin: 0;
  padding: 0.5rem 1rem 0;
  color: var(--voice);
  font-size: 1.15rem;
}

h2 small { color: var(--faint); font-size: 0.9rem; font-style: italic; font-weight: 400; }

.prose {
  grid-area: prose;
  display: flex;
  flex-direction: column-reverse;
  contain: size;
  overflow-y: auto;
  padding: 0.5rem 1rem 0;
  line-height: 1.42;
  mask-image: linear-gradient(transparent, black 1rem);
  outline-offset: -2px;
}

.prose > div { margin-bottom: auto; }
.prose p { margin: 0 0 0.55rem; color: var(--faint); animation: appear 0.6s; }
.prose p:nth-last-child(-n + 2) { color: var(--ink); }
.prose b { color: var(--voice); font-weight: 600; }
.prose p.glass { color: var(--glass); font-style: italic; }
.prose p.memory { padding-left: 0.7rem; border-left: 2px solid var(--voice); color: var(--ink); }

.pockets {
  grid-area: pockets;
  display: flex;
  flex-wrap: wrap;
  gap: 0.25rem;
  margin: 0;
  padding: 0.3rem 0.75rem;
  font: 0.76rem/1.2 var(--font-sans);
}

.pockets:empty { padding-block: 0.2rem; }

.pockets li {
  display: flex;
  align-items: center;
  gap: 0.3rem;
  margin: 0;
  padding: 0.15rem 0.5rem;
  border: 1px solid var(--edge);
  border-radius: 1rem;
}

.pockets .known { border-color: transparent; background: #fff1; color: var(--glass); }
.pockets .disputed { border-color: var(--alarm); }
.pockets i { color: var(--alarm); }

/* A laptop shows the offers with the palace, so the prose gives way. A phone has to scroll anyway. */
@media (min-width: 36rem) and (min-height: 30rem) {
  .selves { --least-prose: 2rem; }
}

/* In a low window, the prose gets whatever the margins can spare. */
@media (min-width: 36rem) and (30rem <= height <= 44rem) {
  .selves { padding-bottom: 0.3rem; }
  h2 { padding-top: 0.25rem; }
  .prose { mask-image: linear-gradient(transparent, black 0.5rem); }
  .prose p:last-child { margin-bottom: 0.15rem; }
  .pockets { padding-block: 0.15rem; }
}

@keyframes appear { from { opacity: 0; } }
