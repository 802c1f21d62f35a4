/* This is denser than the other screens, so that four systems fit on a laptop without scrolling. */
.board { display: grid; grid-template-columns: minmax(0, 1fr); gap: 0.75rem; margin-top: -0.75rem }
header { display: flex; flex-wrap: wrap; gap: 0.5rem 1rem; align-items: start }
hgroup { display: flex; flex: 1 1 24rem; flex-flow: row wrap; gap: 0.15rem 0.75rem; align-items: baseline; min-width: 0; overflow-wrap: anywhere }
.board > :global(*), hgroup > * { margin: 0 }
.briefing { flex-basis: 100%; max-width: none; color: var(--foreground); white-space: pre-line }
