@import "stet/look";

@palette { color: #e9a23b }

:root {
  --night: #0b0914;
  --panel: #151123;
  --edge: #3a3252;
  --ink: #f1e7d6;
  --faint: #a79db5;
  --glass: #b5d5f5;
  --alarm: #ff9a85;
  --gold: #ffc266;
  --font-heading: "Iowan Old Style", "Palatino Linotype", Palatino, Georgia, "Liberation Serif", serif;
  scrollbar-color: var(--edge) transparent;
}

body { background: var(--night); color: var(--ink); font: 1.04rem var(--font-heading); }

main {
  display: grid;
  grid-template: auto auto auto minmax(0, 1fr) / minmax(0, 1fr);
  height: 100dvh;
  min-height: 38rem;
  background: var(--night);
  color: var(--ink);
  outline: none;
}

.masthead { display: flex; flex-wrap: wrap; align-items: center; gap: 0 0.75rem; padding: 0.4rem 1rem; }
.masthead h1 { margin: 0; font-size: 1.3rem; font-weight: 400; font-style: italic; letter-spacing: 0; }

.wax { display: flex; align-items: center; gap: 0.3rem; margin: 0 0 0 auto; color: var(--gold); white-space: nowrap; }
.wax b { font-size: 1.3rem; font-variant-numeric: lining-nums tabular-nums; }

.tools { display: flex; }
.tools button { padding-inline: 0.6rem; font-size: 0.88rem; }

/* The tools keep their names for a screen reader. */
@media (max-width: 72rem) {
  .tools span { position: absolute; width: 1px; height: 1px; overflow: hidden; clip-path: inset(50%); }
  .tools button { font-size: 1.05rem; }
}

@media (max-width: 44rem) {
  .masthead { justify-content: space-between; padding-bottom: 0; }
  .masthead h1 { flex: 1 0 55%; font-size: 1.15rem; }
  .wax { margin: 0; }
}

dialog { border-color: var(--edge); background: var(--panel); color: var(--ink); }

button { font-family: var(--font-sans); }

@media (prefers-reduced-motion: reduce) {
  * { animation: none !important; }
}
