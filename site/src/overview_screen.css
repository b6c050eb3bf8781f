.reopenable { display: grid; align-items: start; gap: 0.75rem 3rem }
.reopenable h3 { font-size: 1.125rem; line-height: 1.3 }

.list > .open-vote { display: grid; grid-template-columns: 1fr 6rem; gap: 0.5rem 2rem }
.open-vote > .row { grid-column: 1 / -1; font-weight: 500 }
.open-vote > :last-child { justify-self: end }

.unmeasured, .holding { grid-template-columns: repeat(auto-fill, minmax(min(20rem, 100%), 1fr)) }
.decision { margin-bottom: 0.25rem; padding-bottom: 0.75rem; border-bottom: 1px solid var(--border); font-weight: 500 }

h3 a, .open-vote > .row > a, .decision { text-decoration: none }
h3 a:hover, .open-vote > .row > a:hover, .decision:hover { text-decoration: underline }

@media (min-width: 56rem) {
  .reopenable { grid-template-columns: 20rem minmax(0, 1fr) }
  .list > .open-vote { grid-template-columns: 1fr 18rem 6rem }
  .open-vote > .row { grid-column: auto }
}
