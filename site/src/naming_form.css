form { display: grid; grid-template-columns: minmax(0, 1fr); gap: 1rem; max-width: none; scroll-margin-top: 4rem }
p { margin: 0; line-height: 1.25 }

.offer { display: flex; align-items: center; gap: 0.75rem; font-size: 0.9rem }
.offer > button { flex: none }

select { width: auto; min-width: 0; min-height: 2.5rem }

@media (max-width: 40rem) {
  .offer > p { flex: 1 }
  .picked { flex-basis: 100% }
  select { flex: 1 1 0 }
}
