.hero { display: flex; flex-wrap: wrap; align-items: center; justify-content: space-around; gap: 1.5rem 4rem; padding-top: 1rem }
.pitch { flex: 0 1 32rem; min-width: 0; text-align: center }
.pitch > p { margin-top: 0.75rem; font-size: 1.1rem }
.door { flex: 0 1 24rem }
h1 { font-size: clamp(2.25rem, 6vw, 3.5rem) }

figure { --bead-size: min(3.75rem, 11vw); margin: 1.75rem 0 0 }
figcaption { margin-bottom: 1rem; color: var(--primary-text); font: italic 700 1.3rem var(--font-heading) }
.held, .falling { display: flex; justify-content: center; gap: 0.2rem }

.mesh {
  height: calc(var(--bead-size) * 1.1);
  margin-top: calc(var(--bead-size) / -4);
  position: relative;
  border-top: 0.9rem solid #c08a52;
  border-radius: 0.5rem 0.5rem 50% 50% / 0.5rem 0.5rem 100% 100%;
  background:
    linear-gradient(#c9a56a 1px, #0000 0) 0 0 / 9px 9px,
    linear-gradient(90deg, #c9a56a 1px, #0000 0) 0 0 / 9px 9px,
    light-dark(#f6ead0, #2a2119);
}

.falling { gap: 1.75rem; padding: 0.25rem 0 1.5rem }
.falling > :global(:nth-child(1)) { rotate: -25deg }
.falling > :global(:nth-child(2)) { rotate: 15deg; translate: 0 1.5rem }
.falling > :global(:nth-child(3)) { rotate: 35deg; translate: 0 0.4rem }
