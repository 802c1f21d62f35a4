.go { min-width: 10rem; min-height: 3.25rem; font-size: 1.125rem; font-weight: 650 }
.go:enabled { background: var(--tone); color: var(--background) }
.go:disabled { border: 1px dashed var(--muted-foreground); background: none; color: var(--muted-foreground); opacity: 0.8 }
.asking { display: contents }
.due-end { font-variant-numeric: tabular-nums }

/* Narrow */
@media (max-width: 44rem) {
  .go { flex: 1 }
}
