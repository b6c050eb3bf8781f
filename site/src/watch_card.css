.watch { display: flex; flex-direction: column; gap: 0.75rem }
.watch.is-crossed { border-color: color-mix(in srgb, var(--destructive) 55%, var(--border)) }
h3 a { color: inherit; text-decoration: none }
h3 a:hover { text-decoration: underline }
hgroup p { display: flex; align-items: center; gap: 0.375rem }
.summary { flex: 1 }
.status { white-space: normal }
