.secret { --bead-size: 3rem; display: flex; align-items: center; gap: 0.75rem; padding: 0.75rem 1rem }
p { flex: 1; min-width: 0; margin: 0; font-size: 0.9rem; line-height: 1.25 }
small { display: block; color: var(--muted-foreground); font-size: 0.8rem }
strong { font: 700 1.2rem / 1.15 var(--font-heading) }

.cover {
  display: grid;
  place-items: center;
  flex: none;
  width: var(--bead-size);
  height: var(--bead-size);
  border-radius: 50%;
  background: radial-gradient(circle at 30% 22%, #9c8573, #3a2a1f 70%);
  color: #f6ead0;
  font: 700 1.5rem var(--font-heading);
}
