.background { max-width: 46rem; font-size: 1rem }

.open-vote { display: grid; align-items: start; gap: 1.5rem 3rem; padding-top: 1.25rem }
@media (min-width: 56rem) { .open-vote { grid-template-columns: minmax(0, 1fr) 24rem } }
