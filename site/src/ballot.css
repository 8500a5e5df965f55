form { display: grid; gap: 1.25rem; max-width: none }

.bar.one-row { flex-wrap: nowrap }
p { flex: 1; margin: 0; line-height: 1.25 }
.link { margin-inline-start: 0.6rem; font-size: 0.9rem }
