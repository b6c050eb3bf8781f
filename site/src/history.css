.closed-vote { display: grid; align-items: start; gap: 1rem 3rem }
.closed-vote + .closed-vote { padding-top: 1.5rem; border-top: 1px dashed var(--border) }
@media (min-width: 56rem) { .closed-vote { grid-template-columns: 20rem minmax(0, 1fr) } }
