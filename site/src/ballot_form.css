.stances { display: grid; grid-template-columns: 1fr 1fr; gap: 0.5rem }
.stances > legend { margin-bottom: 0.75rem; font-size: 1.0625rem; font-weight: 600 }
.stances > label { padding: 0.625rem 0.75rem; border: 1px solid var(--border); border-radius: var(--radius) }
.stances > label:has(:checked) { border-color: var(--primary); background: var(--accent) }

.comparison { display: grid; grid-template-columns: auto 1fr; gap: 0.5rem }
.comparison :global(input) { width: 100%; min-width: 3rem }
.link { margin-top: 0.375rem }
