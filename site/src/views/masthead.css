header { display: flex; flex-wrap: wrap; align-items: center; gap: 0 0.75rem; padding: 0.4rem 1rem; }
h1 { margin: 0; font-size: 1.3rem; font-weight: 400; font-style: italic; letter-spacing: 0; }

.wax { display: flex; align-items: center; gap: 0.3rem; margin: 0 0 0 auto; color: var(--gold); white-space: nowrap; }
.wax b { font-size: 1.3rem; font-variant-numeric: lining-nums tabular-nums; }

.tools { display: flex; }
.tools button { padding-inline: 0.6rem; font-size: 0.88rem; }

/* The tools keep their names for a screen reader. */
@media (max-width: 76rem) {
  .tools span { position: absolute; width: 1px; height: 1px; overflow: hidden; clip-path: inset(50%); }
  .tools button { font-size: 1.05rem; }
}

@media (max-width: 44rem) {
  header { justify-content: space-between; padding-bottom: 0; }
  h1 { flex: 1 0 55%; font-size: 1.15rem; }
  .wax { margin: 0; }
}
