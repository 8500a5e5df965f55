.steps {
  display: grid;
  grid-template-columns: repeat(auto-fit, minmax(min(12.5rem, 100%), 1fr));
  gap: 1rem 1.75rem;
  max-width: none;
  padding: 0;
  list-style: none;
  counter-reset: step;
}

li { position: relative; margin: 0; padding-inline-start: 2.25rem; color: var(--muted-foreground); font-size: 0.95rem }
strong { display: block; color: var(--foreground) }

li::before {
  content: counter(step);
  counter-increment: step;
  position: absolute;
  inset-inline-start: 0;
  width: 1.6rem;
  border-radius: 50%;
  background: var(--primary);
  color: var(--primary-foreground);
  font-weight: 600;
  line-height: 1.6rem;
  text-align: center;
}
