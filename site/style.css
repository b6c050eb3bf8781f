@import "stet/look";

/* A North Sea blue, which leaves red for a limit that has been crossed. */
@palette { color: #17608f; gray: cool }

:root { --dissent: light-dark(#d98a12, #e3a53f) }

/* What people have typed keeps its line breaks, and can't push the layout wider. */
.written { white-space: pre-line; overflow-wrap: anywhere }

.watches {
  display: grid;
  grid-template-columns: repeat(auto-fit, minmax(min(24rem, 100%), 1fr));
  gap: 1rem;
}

.shell > header {
  --background: #0d2b40;
  --muted-foreground: #aec3d2;
  border: 0;
  background: var(--background);
  color: var(--foreground);
}

@media (min-width: 48rem) {
  .shell > header nav a:is([aria-current], :hover) { background: #1c4561 }
}

/* A name or a title may be one long word. */
h1, h2, h3, p, .watch, .open-vote { overflow-wrap: anywhere }

main > section > h2, main > section > * > h2 { font-size: 1.25rem }
main > section > h2 { margin-block-end: 1rem }

.account { display: flex; align-items: center; gap: 0.5rem; color: inherit; text-decoration: none }
.short-form { max-width: 28rem }
.long-form { max-width: 46rem }
.long-form textarea { min-height: 10rem }
.form-dialog { width: 32rem }
.form-dialog form > p { margin: 0 }
.unit { white-space: nowrap }

.sign-in { width: 100%; max-width: 24rem; margin-inline: auto }
.signed-out { visibility: hidden }
.sign-in-again { width: 26rem; border: 0; background: none; box-shadow: none }
.sign-in-again[open] { display: grid; gap: 1rem }
.sign-in-again > .row { order: -1 }
.sign-in-again::backdrop { background: var(--background) }
