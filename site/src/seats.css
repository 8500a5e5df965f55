.seats { display: grid; gap: 0.6rem; margin: 0; padding: 0; list-style: none }
li { display: flex; align-items: center; gap: 0.6rem }
li > p { flex: 1; min-width: 0; margin: 0; line-height: 1.2 }
.name { font-weight: 500 }
.note { display: block }
.out > :global(.avatar) { filter: grayscale(1); opacity: 0.6 }
.out .name { color: var(--muted-foreground) }
