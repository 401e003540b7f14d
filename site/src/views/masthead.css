header { display: flex; flex-wrap: wrap; align-items: center; gap: 0 0.75rem; padding: 0.4rem 1rem; }
h1 { margin: 0; font-size: 1.3rem; font-weight: 400; font-style: italic; letter-spacing: 0; }

.wax { display: flex; align-items: center; gap: 0.3rem; margin: 0 0 0 auto; color: var(--gold); white-space: nowrap; }
.wax b { font-size: 1.3rem; font-variant-numeric: lining-nums tabular-nums; }

.tools { display: flex; }
.tools button { padding-inline: 0.6rem; font-size: 0.88rem; }

/* Turn back's name grows after a walk. A second row would move the palace, so the title gives way. */
@media (width > 76rem) {
  header { flex-wrap: nowrap; }
  header > :global(:not(h1)) { flex: none; }
  h1 { min-width: 0; overflow-x: clip; text-overflow: ellipsis; white-space: nowrap; }
  .tools b { display: none; }
}

/* The tools keep their names for a screen reader, and a count sits on its icon, taking no room. */
@media (max-width: 76rem) {
  .tools span { position: absolute; width: 1px; height: 1px; overflow: hidden; clip-path: inset(50%); }
  .tools button { position: relative; font-size: 1.05rem; }

  .tools b {
    position: absolute;
    top: 0;
    right: 0;
    padding: 0 0.25rem;
    border-radius: 0.5rem;
    background: var(--gold);
    color: var(--night);
    font-size: 0.72rem;
    line-height: 1rem;
  }
}

@media (max-width: 44rem) {
  header { justify-content: space-between; padding-bottom: 0; }
  h1 { flex: 1 0 55%; font-size: 1.15rem; }
  .wax { margin: 0; }
}
