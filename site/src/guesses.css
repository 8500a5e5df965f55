form { display: grid; grid-template-columns: minmax(0, 1fr); gap: 1rem; max-width: none }
p { min-width: 0; margin: 0; line-height: 1.25 }

.guesses {
  --bead-size: 1.75rem;
  display: grid;
  grid-template-columns: repeat(auto-fill, minmax(min(20rem, 100%), 1fr));
  gap: 0.4rem 1rem;
  max-width: none;
  margin: 0;
  padding: 0;
  list-style: none;
}

.guesses > li { display: flex; align-items: center; gap: 0.6rem; margin: 0 }
.guesses > li { scroll-margin-top: 4.5rem }  /* clear of the top bar */
.blank { width: var(--bead-size); height: var(--bead-size); border: 2px dashed var(--border); border-radius: 50% }
.blank, .badge { flex: none }

.picked { flex: 1 1 min-content; overflow-wrap: break-word }
