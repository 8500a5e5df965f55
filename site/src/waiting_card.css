.card { --gap: 0.5rem; padding: 1rem }
p { margin: 0; overflow-wrap: anywhere }
