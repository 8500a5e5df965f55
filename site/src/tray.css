/* A wooden rim round a brass mesh. */
.tray {
  --bead-size: 4rem;
  --wire: light-dark(#c9a56a66, #c9a56a24);
  display: grid;
  grid-template-columns: repeat(5, minmax(0, 1fr));
  gap: 0.25rem;
  margin: 0;
  padding: 1rem;
  list-style: none;
  border: 0.75rem solid light-dark(#c08a52, #6f4826);
  border-radius: 2.75rem;
  background:
    linear-gradient(var(--wire) 1px, #0000 0) 0 0 / 9px 9px,
    linear-gradient(90deg, var(--wire) 1px, #0000 0) 0 0 / 9px 9px,
    light-dark(#f6ead0, #2a2119);
  box-shadow:
    inset 0 0 0 2px light-dark(#9a6533, #4a2e16),
    inset 0 0.5rem 1.25rem #4a2a0c40,
    0 0.35rem 0 light-dark(#9a6533, #4a2e16),
    0 1rem 1.5rem -0.5rem #2a140a59;
}

.place {
  position: relative;
  display: grid;
  grid-template-columns: minmax(0, 1fr);
  justify-items: center;
  align-content: start;
  gap: 0.3rem;
  height: 100%;
  padding: 0.5rem 0.125rem;
  border-radius: 1.25rem;
}

.tag {
  max-width: 100%;
  padding: 0.1rem 0.5rem;
  border-radius: 0.6rem;
  background: light-dark(#fffdf8, #3d3126);
  box-shadow: 0 1px 2px #2a140a33;
  font-size: 0.875rem;
  font-weight: 500;
  line-height: 1.25;
  text-align: center;
  hyphens: auto;
  hyphenate-limit-chars: 11;
}

/* The checkbox is invisible, and covers its whole place. */
.choice > input { position: absolute; z-index: 2; inset: 0; width: 100%; height: 100%; margin: 0; opacity: 0; cursor: pointer }
.choice { transition: background-color 0.15s }
.choice > .bead { transition: scale 0.15s }
.choice:hover > .bead { scale: 1.07 }
.choice:has(:focus-visible) { outline: 2px solid var(--primary-text) }
.choice:has(:checked) { background: light-dark(#fffdf8d9, #4b5d3a99); box-shadow: inset 0 0 0 2px #3f8a4f }

.tick {
  position: absolute;
  top: 0.3rem;
  left: calc(50% + var(--bead-size) / 4);
  display: grid;
  place-items: center;
  width: 1.4rem;
  height: 1.4rem;
  border: 2px solid light-dark(#9a7b4f, #a98f6c);
  border-radius: 50%;
  background: var(--card);
  font-size: 0.8rem;
}

/* A transparent mark would show when a contrast theme forces the colors. */
input:not(:checked) ~ .tick > :global(svg) { visibility: hidden }
:checked ~ .tick { border-color: #2f7a40; background: #2f7a40; color: #fff }

.pick:has(:checked) { background: light-dark(#fffdf8d9, #5d3a2a99); box-shadow: inset 0 0 0 2px var(--primary) }
.pick > :checked ~ .tick { border-color: var(--primary); background: var(--primary); color: var(--primary-foreground) }

.bar {
  position: sticky;
  z-index: 2;
  bottom: 0.5rem;
  display: flex;
  flex-wrap: wrap;
  align-items: center;
  gap: 0.5rem 0.75rem;
  padding: 0.6rem 1rem;
  box-shadow: 0 0.25rem 1rem #2a140a26;
}

.bar :global(small) { display: block }
.bar > :global(button) { flex: none; min-height: 2.5rem; margin-inline-start: auto }

.mine .tag { background: var(--foreground); color: var(--background) }

.mine::before {
  content: "yours";
  position: absolute;
  z-index: 1;
  top: 0;
  right: 50%;
  padding: 0 0.4rem;
  border-radius: 1rem;
  background: var(--foreground);
  color: var(--background);
  font-size: 0.7rem;
  font-weight: 600;
  translate: -0.4rem;
  rotate: -12deg;
}

.fallen .tag { background: none; box-shadow: none; color: var(--muted-foreground); font-weight: 400 }

.hole {
  width: var(--bead-size);
  height: var(--bead-size);
  border-radius: 50%;
  background: light-dark(#7a522014, #0005);
  box-shadow: inset 0 0.15rem 0.4rem #4a2a0c33;
}

.named > .hole { outline: 3px solid var(--primary); outline-offset: 2px }

.owner {
  position: absolute;
  top: calc(var(--bead-size) / 2 - 0.25rem);
  max-width: 100%;
  padding: 0.1rem 0.5rem;
  overflow: hidden;
  border-radius: 1rem;
  background: var(--primary);
  color: var(--primary-foreground);
  font-size: 0.8rem;
  font-weight: 600;
  text-overflow: ellipsis;
  white-space: nowrap;
  rotate: -8deg;
}

.held:has(.winner) > .bead { box-shadow: 0 0 0 0.25rem #e9b430, 0 0 1.5rem 0.5rem #f5c84c }
.winner { top: -0.35rem; background: #e9b430; color: #3d2700 }

/* The tray rattles, the beads drop one after another, and then their owners are named. */
.dropping { opacity: 0 }

@media (prefers-reduced-motion: no-preference) {
  .shaking { animation: rattle 0.9s ease-in-out }
  .dropping { animation: drop 0.6s ease-in backwards }
  .named > .hole { animation: close-in 0.7s ease-out }
  .hole:has(.dropping) ~ .owner { animation: stamp 0.3s 2s ease-out backwards }
}

@keyframes rattle {
  15%, 45%, 75% { translate: -0.4rem; rotate: -0.5deg }
  30%, 60%, 90% { translate: 0.4rem; rotate: 0.5deg }
}

@keyframes drop {
  from { opacity: 1 }
  70% { opacity: 1 }
  to { opacity: 0; scale: 0.15; rotate: 120deg; translate: 0 1rem }
}

@keyframes close-in {
  from { outline-color: #0000; outline-offset: 2.5rem }
}

@keyframes stamp {
  from { opacity: 0; scale: 2 }
}

@media (max-width: 40rem) {
  .tray {
    --bead-size: 2.9rem;
    grid-template-columns: repeat(4, minmax(0, 1fr));
    gap: 0.125rem;
    padding: 0.5rem 0.25rem;
    border-width: 0.4rem;
    border-radius: 1.75rem;
  }

  .place { padding-block: 0.3rem }
  .tag { padding-inline: 0.2rem; font-size: 0.75rem }
}
