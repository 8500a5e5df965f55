.card { --gap: 0.5rem; padding: 1rem }
p { margin: 0; overflow-wrap: anywhere }

.clock { display: flex; align-items: baseline; gap: 0.4rem; color: var(--muted-foreground); font-size: 0.9rem; font-variant-numeric: tabular-nums }
.clock > :global(svg) { flex: none; translate: 0 0.15em }
.late { color: var(--primary-text); font-weight: 600 }
