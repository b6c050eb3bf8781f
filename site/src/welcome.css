.welcome {
  display: grid;
  grid-template-columns: repeat(auto-fit, minmax(min(20rem, 100%), 1fr));
  place-content: center;
  align-items: center;
  gap: 2.5rem;
  min-height: 100dvh;
  max-width: 58rem;
  margin-inline: auto;
  padding: 1.5rem;
}

.emblem { width: 3rem; height: 3rem; color: var(--primary-text) }
h1 { font-size: 2.5rem; line-height: 1.1 }
p { font-size: 1.125rem }
ol { display: grid; gap: 0.5rem; padding-inline-start: 1.25rem }
li::marker { color: var(--primary-text); font-weight: 600 }
