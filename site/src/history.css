.news {
  display: flex;
  align-items: baseline;
  gap: 0.6rem;
  max-width: none;
  margin: 0;
  padding: 0.6rem 1rem;
  border-radius: var(--radius);
  background: light-dark(#f6ead0, #2f251c);
}

.news > :global(svg) { flex: none; translate: 0 0.15em }

/* A naming gets a card of its own color, on which the verdict is stamped. */
.news:has(.verdict) { --tone: light-dark(#a8321c, #ff9c85); padding: 1rem; box-shadow: inset 0 0 0 2px var(--tone) }
.news:has(.right) { --tone: light-dark(#256b35, #8fd69c) }
.verdict { --bead-size: 3.5rem; display: flex; flex: 1; align-items: center; gap: 0.5rem 1rem; min-width: 0 }
.verdict > div { flex: 1; min-width: 0 }
.verdict p { margin: 0 }
.verdict .naming { font: 700 1.25rem / 1.25 var(--font-heading) }

.stamp {
  flex: none;
  padding: 0.2rem 0.7rem;
  border: 3px solid;
  border-radius: 0.5rem;
  color: var(--tone);
  font: 700 1.6rem / 1.2 var(--font-heading);
  rotate: -8deg;
}

@media (prefers-reduced-motion: no-preference) {
  .stamp { animation: slam 0.35s 0.5s ease-in backwards }
}

@keyframes slam {
  from { opacity: 0; scale: 2.2 }
}

@media (max-width: 40rem) {
  .verdict { --bead-size: 2.5rem; flex-wrap: wrap }
  .verdict > div { flex-basis: 100%; order: 1 }
}

section { margin-top: 1rem }
.history, .chips { margin: 0; padding: 0; list-style: none }
.history { display: grid; gap: 1.25rem }
.history > li { display: grid; grid-template-columns: auto minmax(0, 1fr); gap: 0.75rem }
h3 { margin: 0; font: italic 700 1.1rem / 1.6rem var(--font-heading) }
h3.naming { font-style: normal }
.history p { margin: 0; font-size: 0.9rem }

.number {
  min-width: 1.6rem;
  height: 1.6rem;
  border-radius: 1rem;
  background: var(--muted);
  font-size: 0.85rem;
  font-weight: 600;
  line-height: 1.6rem;
  text-align: center;
}

.chips { --bead-size: 1.5rem; display: flex; flex-wrap: wrap; gap: 0.35rem; margin-top: 0.4rem }

.chip {
  display: flex;
  align-items: center;
  gap: 0.35rem;
  height: auto;
  padding: 0.15rem 0.6rem 0.15rem 0.15rem;
  border: 1px solid var(--border);
  border-radius: 1rem;
  background: var(--card);
  font-size: 0.85rem;
}

.owned { border-color: var(--primary); color: var(--primary-text) }
