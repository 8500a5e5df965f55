form { display: grid; grid-template-columns: minmax(0, 1fr); gap: 1rem; max-width: none }
p { min-width: 0; margin: 0; line-height: 1.25 }

.guesses {
  --bead-size: 1.75rem;
  display: grid;
  grid-template-columns: repeat(auto-fill, minmax(min(20rem, 100%), 1fr));
  gap: 0.4rem 1rem;
  max-width: none;
  margin: 0;
  padding: 0;
  list-style: none;
}

.guesses > li { display: flex; align-items: center; gap: 0.6rem; margin: 0 }
.guesses > li { scroll-margin-top: 4.5rem }  /* clear of the top bar */
.blank { width: var(--bead-size); height: var(--bead-size); border: 2px dashed var(--border); border-radius: 50% }
.blank, .badge, button { flex: none }

.bar {
  position: sticky;
  z-index: 2;
  bottom: 0.5rem;
  display: flex;
  flex-wrap: wrap;
  align-items: center;
  gap: 0.5rem 0.75rem;
  padding: 0.6rem 1rem;
  box-shadow: 0 0.25rem 1rem #2a140a26;
}

.bar > p { flex: 1 1 min-content; overflow-wrap: break-word }
.bar small { display: block }
.bar > button { min-height: 2.5rem; margin-inline-start: auto }
