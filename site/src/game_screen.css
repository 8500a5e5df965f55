.game {
  display: grid;
  grid-template-columns: minmax(0, 1fr) 20rem;
  align-items: start;
  gap: 2.5rem;
}

.play, aside { display: grid; grid-template-columns: minmax(0, 1fr); gap: 1.25rem }

@media (max-width: 60rem) {
  .game { grid-template-columns: minmax(0, 1fr); gap: 1.25rem }
  aside { display: contents }
  .first-on-a-phone { order: -1 }
}
