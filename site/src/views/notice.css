.notice {
  display: grid;
  place-items: center;
  min-height: 2.6rem;
  padding: 0.25rem 1rem;
  text-align: center;
  line-height: 1.25;
}

p { margin: 0; }

.goal { color: var(--faint); font-style: italic; }

.hint { color: var(--gold); }

.refusal { color: var(--alarm); animation: shudder 0.4s; }

@media (min-width: 36rem) and (30rem <= height <= 44rem) {
  .notice { min-height: 2rem; }
}

@keyframes shudder {
  20%, 60% { translate: -5px 0; }
  40%, 80% { translate: 5px 0; }
}
