.tally { display: flex; align-items: center; gap: 0.75rem; white-space: nowrap; font-weight: 500 }

.bar {
  display: flex;
  flex: 1;
  gap: 2px;
  min-width: 4rem;
  height: 0.5rem;
  overflow: hidden;
  border-radius: 1rem;
  background: var(--muted);
}

.in-favor { background: var(--primary) }
.against { background: var(--dissent) }

.ballots { display: grid; gap: 1rem; margin: 0; padding: 0; list-style: none }
.ballots > li { display: flex; align-items: start; gap: 0.75rem }
.ballots > li > div { display: grid; flex: 1; gap: 0.375rem; min-width: 0; padding-top: 0.3rem }

.ballots p, .reopening p { max-width: none; margin: 0 }

.condition {
  display: flex;
  align-items: center;
  gap: 0.5rem;
  padding: 0.5rem 0.75rem;
  border-radius: var(--radius);
  background: color-mix(in srgb, var(--dissent) 14%, transparent);
}

.condition > span:first-of-type { flex: 1 }

.reopening { display: grid; gap: 0.25rem; padding-inline-start: 1rem; border-inline-start: 3px solid var(--destructive) }
