.card { --gap: 0.5rem; padding: 1rem }
p { margin: 0 }

.clock { display: flex; align-items: baseline; gap: 0.4rem; color: var(--muted-foreground); font-size: 0.9rem }
.clock > :global(svg) { flex: none; translate: 0 0.15em }
.late { color: var(--primary-text); font-weight: 600 }

/* An unseen copy of the longest sentence holds the room, so that the count can't move the page. */
.steady { display: grid; font-variant-numeric: tabular-nums }
.steady > span, .steady::after { grid-area: 1 / 1 }
.steady::after { content: "You can carry on without them in 1 minute 59 seconds."; visibility: hidden }
.clock > .steady::after { content: "The others can carry on without you now. You can still move until they do."; font-weight: 600 }
