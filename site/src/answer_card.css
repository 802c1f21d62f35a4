/* A card's size doesn't depend on its prompt or its buttons' words, so no change moves a No. */
.answer { display: flex; flex-flow: row wrap; gap: 0.25rem 1rem; align-items: center; align-content: start; padding: 0.75rem 1.25rem }
.answer > * { margin-block: 0 }
.question { position: relative; flex: 1 1 15rem; min-width: 0 }
h2 { margin: 0; padding-inline-end: 4.5rem; font-size: 1.0625rem; overflow-wrap: anywhere }
h2 small { color: var(--muted-foreground); font-size: inherit; font-weight: 400 }
.prompt { display: flex; gap: 0.5rem; height: 2lh }
.prompt p { flex: 1; min-width: 0; margin: 0; overflow-y: auto; color: var(--tone); font-variant-numeric: tabular-nums }
.choices { display: grid; flex: 0 0 16rem; grid-template-columns: 1fr 6rem; gap: 0.5rem }
.choices button { min-width: 0; min-height: 2.75rem; white-space: nowrap }
.no { border-color: var(--tone); color: var(--tone) }
.failed { border-color: #b01c2b; background: color-mix(in srgb, #b01c2b 8%, var(--card)) }
.question .dismiss { position: absolute; inset-block-start: -0.5rem; inset-inline-end: 0 }

/* Undo takes the start of the prompt's two lines, which is as far from No as the card allows. Three
   smaller lines fit in the same height, for a warning or for times that need their days. */
.undo { display: grid; flex: 0 0 6.5rem; gap: 0; place-content: center; height: auto; min-height: 0; padding: 0; background: color-mix(in srgb, var(--tone) 14%, var(--card)); color: var(--tone); font-size: 0.75rem; line-height: 1.05; white-space: normal }
.undo strong { font-size: 0.875rem; line-height: 1 }
.undo + p { align-content: safe center; font-size: 0.75rem; line-height: 1.1 }

.reason { display: grid; grid-template-columns: 1fr auto; gap: 0.5rem; align-items: start }
.reason input { width: 100% }

/* Compact */
@media (max-width: 44rem), (max-height: 40rem) {
  .answer { padding: 0.5rem 0.75rem }
  h2 { font-size: 1rem; line-height: 1.2 }
}

/* Narrow, or sideways, where a card has half of the window and so is narrow up to 72rem. */
@media (max-width: 44rem), (max-height: 34rem) and (max-width: 72rem) {
  .choices { flex-basis: 100%; grid-template-columns: 1fr 1fr }
}
