.game {
  display: grid;
  grid-template: "play side" auto "past side" 1fr / minmax(0, 1fr) 20rem;
  align-items: start;
  gap: 1.5rem 2.5rem;
}

.play, aside { display: grid; grid-template-columns: minmax(0, 1fr); gap: 1rem }
.play { grid-area: play; scroll-margin-top: 5.5rem }  /* clear of the top bar */
.past { grid-area: past }
aside { grid-area: side }

@media (max-width: 60rem) {
  .game { display: flex; flex-direction: column; align-items: stretch; gap: 1rem }
  aside { display: contents }
  .first-on-a-phone { order: -1 }
}
