.verdict, .body { display: flex; flex-flow: row wrap; gap: 1rem 2.5rem; align-items: center }

.verdict {
  min-height: 7.5rem;
  padding: 1rem 1.5rem;
  border: 1px solid color-mix(in srgb, var(--tone) 40%, var(--background));
  border-inline-start: 0.5rem solid var(--tone);
  border-radius: var(--radius);
  background: color-mix(in srgb, var(--tone) 8%, var(--card));
}

.verdict > *, .body > :global(*) { margin: 0 }
.body { flex-basis: 100%; min-width: 0 }
.words { flex: 1 1 20rem; min-width: 0; overflow-wrap: anywhere }
h2 { margin: 0 0 0.35rem; color: var(--tone); font-size: clamp(1.5rem, 3vw, 2.125rem); font-weight: 700; line-height: 1.15 }

ul { display: grid; gap: 0.15rem; margin: 0; padding: 0; list-style: none }
.folded { margin: 0.15rem 0 0; padding: 0; border: 0 }
.folded summary { width: fit-content; gap: 0.75rem; padding-block: 0.15rem; font-weight: 600 }
.countdown { display: grid; margin: 0 }
.countdown small { color: var(--muted-foreground) }
.countdown strong { font-size: clamp(1.5rem, 3vw, 2.125rem); line-height: 1.15; white-space: nowrap }

.verdict.tone-warning { background: color-mix(in srgb, #ffb81f 14%, var(--card)) }
.alarm { display: flex; flex-basis: 100%; max-width: none; gap: 0.5rem; align-items: center; margin: 0; padding: 0.5rem 0.75rem; border-radius: var(--radius); background: #b01c2b; color: white; font-weight: 650 }

/* Only a go that stands is filled in, so that "all ready" can't be taken for one. */
.is-go { border-color: #0f7343; background: #0f7343; color: white }
.is-go :is(h2, .countdown small) { color: inherit }

/* Even in a roomy window, such as a tablet's, a few long names could wrap off the screen. */
@media (max-width: 64rem) { h2.long { font-size: 1.0625rem } }

/* Compact. --outlook-room in poll_screen.css goes by these sizes, and by those above. */
@media (max-width: 44rem), (max-height: 40rem) {
  .verdict { gap: 0.5rem; align-content: start; min-height: 0; padding: 0.5rem 0.75rem }
  .alarm { padding: 0.25rem 0.5rem; font-size: 0.875rem; line-height: 1.25 }
  h2 { font-size: 1.5rem }
  h2.long { font-size: 1rem }
}

/* Sideways. The panel may have only half of the window's width. */
@media (max-height: 34rem) {
  .alarm { font-size: 0.8125rem }
  h2 { font-size: 1.25rem }
}
