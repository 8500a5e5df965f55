.games {
  display: grid;
  grid-template-columns: repeat(auto-fill, minmax(min(20rem, 100%), 1fr));
  gap: 1rem;
  padding: 0;
  list-style: none;
}

.game {
  display: grid;
  align-content: start;
  justify-items: start;
  gap: 0.6rem;
  height: 100%;
  color: inherit;
  text-decoration: none;
}

.game > h2 { margin: 0 }
.game:hover, .yours { border-color: var(--primary) }
.badge { max-width: 100%; height: auto; white-space: normal }
.finished > li > div { flex-basis: 8rem }  /* so that a long list of winners goes underneath */
.beads { --bead-size: 1.75rem; display: flex; flex-wrap: wrap; gap: 0.2rem }
.columns { align-items: start }

/* All five columns fit on a phone, if their headings and a long name may wrap. */
.scores { container-type: inline-size }
.scores :global(table) { width: 100%; min-width: 0; table-layout: auto; overflow-wrap: normal }
.scores :global(:is(th, th *, td)) { white-space: normal }
.scores :global(th button) { height: auto; line-height: 1.2; text-align: inherit }
.scores :global(td:first-child) { overflow-wrap: anywhere }

/* The scores are as narrow beside the finished games on a tablet. A sort's arrow goes on top. */
@container (max-width: 32rem) {
  .scores :global(th) { font-size: 0.8rem; vertical-align: bottom }
  .scores :global(th button) { position: relative; padding-block: 1rem 0.25rem }
  .scores :global(th svg) { position: absolute; top: 0.1rem }
  .scores :global(:is(th, td):not(:first-child)) { padding-inline-start: 0 }
  .scores :global(:is(th, td):not(:last-child)) { padding-inline-end: 0.5rem }
}
