.watch { display: flex; flex-direction: column; gap: 0.5rem }
.watch > *, p { margin: 0 }
.watch > .row { flex: 1; align-items: end }
.watch.is-crossed { border-color: color-mix(in srgb, var(--destructive) 55%, var(--border)) }

h3 { font-size: 1rem }
h3 a { color: inherit; text-decoration: none }
h3 a:hover { text-decoration: underline }
hgroup p { display: flex; align-items: center; gap: 0.375rem; margin-top: 0.25rem }

.summary { flex: 1 1 13rem }
.summary .muted { padding-inline-start: 0.875rem }
.status { white-space: normal; font-weight: 500 }
