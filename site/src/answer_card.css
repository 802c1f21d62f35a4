.answer { display: flex; flex-flow: row wrap; gap: 0.75rem 1rem; align-items: center; align-content: start; padding: 0.75rem 1.25rem }
.answer > * { margin-block: 0 }
.question { flex: 1 1 14rem; min-width: 0 }
h2 { margin: 0; font-size: 1.0625rem; overflow-wrap: anywhere }
h2 small { color: var(--muted-foreground); font-size: inherit; font-weight: 400 }
p { margin: 0; color: var(--tone); font-variant-numeric: tabular-nums }
.choices { display: flex; gap: 0.5rem }
.choices button { min-width: 6rem; min-height: 2.75rem }
.no { border-color: var(--tone); color: var(--tone) }
.reason { display: grid; flex-basis: 100%; grid-template-columns: 1fr auto; gap: 0.5rem; align-items: start }
.reason input { width: 100% }

@media (max-width: 44rem) {
  .choices { flex-basis: 100% }
  .choices button { flex: 1 }
}
