.card { --gap: 1.25rem }
.code { margin: 0; font: 700 1.6rem / 1.2 ui-monospace, monospace; letter-spacing: 0.08em }
.deal { display: grid; justify-items: end; gap: 0.25rem }
