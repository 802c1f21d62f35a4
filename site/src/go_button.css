.go { min-width: 10rem; min-height: 3.25rem; font-size: 1.125rem; font-weight: 650 }
.go:enabled { background: var(--tone); color: var(--background) }
.go:disabled { background: var(--muted-foreground); color: var(--background); opacity: 0.35 }

@media (max-width: 44rem) {
  .go { flex: 1 }
}
