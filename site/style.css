@import "stet/look";

@palette { color: #e9a23b }

:root {
  --night: #0b0914;
  --panel: #151123;
  --edge: #3a3252;
  --ink: #f1e7d6;
  --faint: #a79db5;
  --glass: #b5d5f5;
  --alarm: #ff9a85;
  --gold: #ffc266;
  --font-heading: "Iowan Old Style", "Palatino Linotype", Palatino, Georgia, "Liberation Serif", serif;
  scrollbar-color: var(--edge) transparent;
}

body { background: var(--night); color: var(--ink); font: 1.04rem var(--font-heading); }

main {
  display: grid;
  grid-template: auto auto auto minmax(0, 1fr) / minmax(0, 1fr);
  height: 100dvh;
  min-height: 38rem;
  background: var(--night);
  color: var(--ink);
  outline: none;
}

/* In a laptop's window the prose gives way (columns.css), so the page needn't be taller than it. */
@media (min-width: 36rem) and (min-height: 30rem) {
  main { min-height: 0; }
}

dialog { border-color: var(--edge); background: var(--panel); color: var(--ink); }

button { font-family: var(--font-sans); }

@media (prefers-reduced-motion: reduce) {
  * { animation: none !important; }
}
