.headline { display: grid; gap: 0.25rem }
.headline > * { margin: 0 }
.eyebrow { color: var(--primary-text); font-size: 0.875rem; font-weight: 600 }

.sieve { font-style: italic }
.sieve::before { content: "“" }
.sieve::after { content: "”" }

form { max-width: none; align-items: start }
.sieve-field { flex: 1 1 18rem }
.sieve-field > input { width: 100% }

@media (max-width: 40rem) {
  h1 { font-size: 1.5rem }
}
