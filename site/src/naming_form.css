form { display: grid; grid-template-columns: minmax(0, 1fr); gap: 1rem; max-width: none; scroll-margin-top: 4rem }
p { margin: 0; line-height: 1.25 }
button { flex: none }

.offer { display: flex; align-items: center; gap: 0.75rem; font-size: 0.9rem }

.bar {
  position: sticky;
  z-index: 2;
  bottom: 0.5rem;
  display: flex;
  flex-wrap: wrap;
  align-items: center;
  gap: 0.5rem 0.75rem;
  padding: 0.6rem 1rem;
  box-shadow: 0 0.25rem 1rem #2a140a26;
}

.bar > select { width: auto; min-width: 0; min-height: 2.5rem }
.bar > button { min-height: 2.5rem; margin-inline-start: auto }

@media (max-width: 40rem) {
  .offer > p { flex: 1 }
  .bar > p { flex-basis: 100% }
  .bar > select { flex: 1 1 0 }
}
