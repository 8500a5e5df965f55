.news {
  display: flex;
  align-items: baseline;
  gap: 0.6rem;
  max-width: none;
  margin: 0;
  padding: 0.6rem 1rem;
  border-radius: var(--radius);
  background: light-dark(#f6ead0, #2f251c);
  overflow-wrap: anywhere;
}

.news > :global(svg) { flex: none; translate: 0 0.15em }

section { margin-top: 1rem }
.history, .chips { margin: 0; padding: 0; list-style: none }
.history { display: grid; gap: 1.25rem }
.history > li { display: grid; grid-template-columns: auto minmax(0, 1fr); gap: 0.75rem }
h3 { margin: 0; font: italic 700 1.1rem / 1.6rem var(--font-heading); overflow-wrap: anywhere }
.history p { margin: 0; font-size: 0.9rem }

.number {
  min-width: 1.6rem;
  height: 1.6rem;
  border-radius: 1rem;
  background: var(--muted);
  font-size: 0.85rem;
  font-weight: 600;
  line-height: 1.6rem;
  text-align: center;
}

.chips { --bead-size: 1.5rem; display: flex; flex-wrap: wrap; gap: 0.35rem; margin-top: 0.4rem }

.chip {
  display: flex;
  align-items: center;
  gap: 0.35rem;
  height: auto;
  padding: 0.15rem 0.6rem 0.15rem 0.15rem;
  border: 1px solid var(--border);
  border-radius: 1rem;
  background: var(--card);
  font-size: 0.85rem;
}

.owned { border-color: var(--primary); color: var(--primary-text) }
