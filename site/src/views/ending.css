.ending {
  grid-row: span 2;
  display: flex;
  flex-wrap: wrap;
  align-content: start;
  justify-content: center;
  gap: 1rem 3rem;
  padding: 1.25rem 1.25rem 1rem;
  overflow-y: auto;
  animation: dawn 1.2s;
}

.tale { flex: 3 1 24rem; max-width: 46rem; line-height: 1.4; }
.tally { flex: 2 1 18rem; max-width: 28rem; }

.outcome { margin: 0 0 0.7rem; color: var(--gold); font-size: 1.55rem; font-style: italic; font-weight: 400; outline: none; }

ul { margin: 0; padding: 0; list-style: none; }

.memories li { margin: 0 0 0.35rem; padding-left: 0.7rem; border-left: 2px solid var(--glass); font-size: 0.96rem; }
.memories b { color: var(--glass); font-weight: 600; }

.moral { margin: 0.8rem 0 0; font-size: 1.1rem; }

figure { margin: 0 0 0.9rem; }
canvas { display: block; width: 100%; height: 7.5rem; border-radius: 8px; background: var(--panel); }
figcaption { margin-top: 0.3rem; color: var(--faint); font-size: 0.85rem; font-style: italic; }

.honors { margin-bottom: 1rem; }
.honors li { display: flex; align-items: center; gap: 0.5rem; margin: 0.2rem 0; color: var(--faint); }
.honors .won { color: var(--gold); }
.honors .won :global(svg) { fill: currentColor; }

@keyframes dawn { from { opacity: 0; } }
