form { display: grid; gap: 1.25rem; max-width: none }

.bar {
  position: sticky;
  z-index: 2;
  bottom: 0.5rem;
  display: flex;
  align-items: center;
  gap: 0.75rem;
  padding: 0.6rem 1rem;
  box-shadow: 0 0.25rem 1rem #2a140a26;
}

p { flex: 1; margin: 0; line-height: 1.25 }
small { display: block }
.link { margin-inline-start: 0.6rem; font-size: 0.9rem }
.primary { flex: none; min-height: 2.5rem }
