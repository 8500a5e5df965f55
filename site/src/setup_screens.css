form { max-width: none }
.columns { align-items: start }
.themes { --gap: 0.5rem }

.labels {
  --bead-size: 2.25rem;
  display: grid;
  grid-template-columns: repeat(auto-fill, minmax(min(12rem, 45%), 1fr));
  gap: 0.75rem 1.25rem;
}

.labels > div {
  display: grid;
  grid-template-columns: auto minmax(0, 1fr);
  align-items: center;
  align-content: start;
  gap: 0.25rem 0.5rem;
}

.labels :global(.field-error) { grid-column: 1 / -1 }
