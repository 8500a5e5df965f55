@import "stet/look";

/* The build works out the page's colors from this one, which is fired clay. */
@palette { color: #b04a26; gray: warm }

:root {
  --radius: 0.75rem;
  --font-size: 16px;
  --font-heading: "Iowan Old Style", Charter, Georgia, "Liberation Serif", serif;
  --background: light-dark(#fcf8f0, #1b1613);
  --card: light-dark(#fff, #251f1a);
}

/* A name, a label or a sieve may be one long word, wherever it's shown. What still can't be
   wrapped is cut off, and so is an animation that swings past the edge. */
body { overflow-wrap: anywhere }
.shell { overflow-x: clip }

h1, h2, .brand { font-family: var(--font-heading) }
h1 { font-size: 2rem }
h2 { font-size: 1.3rem }
.brand { font-size: 1.2rem }

section { border-top-color: var(--border) }

.sign-in button { width: 100%; min-height: 2.5rem }
.sign-in { width: 100%; max-width: 24rem; margin-inline: auto }
.signed-out { visibility: hidden }
.sign-in-again { width: 26rem; border: 0; background: none; box-shadow: none }
.sign-in-again[open] { display: grid; gap: 1rem }
.sign-in-again > .row { order: -1 }
.sign-in-again::backdrop { background: var(--background) }

/* An unsaved tray has twenty fields, so its notice runs their text together. */
.draft:has(> dl) { padding: 1rem; border: 1px solid var(--border); border-radius: var(--radius); background: var(--card) }
.draft > dl { display: block }
.draft dt { display: none }
.draft dd { display: inline; margin: 0; color: var(--muted-foreground) }
.draft dd:not(:last-child)::after { content: ", " }
.draft > button + button { margin-inline-start: 0.5rem }
