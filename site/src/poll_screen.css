/* This is denser than the other screens, so that four systems fit on a laptop without scrolling. */
.board { display: grid; grid-template-columns: minmax(0, 1fr); gap: 0.75rem; margin-top: -0.75rem }
header { display: flex; flex-wrap: wrap; gap: 0.5rem 1rem; align-items: start }
hgroup { display: flex; flex: 1 1 24rem; flex-flow: row wrap; gap: 0.15rem 0.75rem; align-items: baseline; min-width: 0; overflow-wrap: anywhere }
.board > :global(*), hgroup > * { margin: 0 }
.briefing { max-width: none; overflow-wrap: anywhere; white-space: pre-line }

/* This leaves room below for the connection's warning, a Hold and the headline. An owner with more
   cards than fit scrolls them by themselves. */
.top { --least: 11rem; --room: 16rem; display: flex; flex-direction: column; gap: 0.75rem }
.top:has(.cards) { max-height: max(var(--least), 100svh - var(--look-bars) - var(--room)) }
.top:has(.cards) hgroup p { flex: 1 1 14rem; min-width: 0; overflow: hidden; text-overflow: ellipsis; white-space: nowrap }
.cards { grid-auto-rows: max-content; overflow-y: auto }
@media (max-width: 44rem) { .top { --least: 15rem; --room: 21rem } }

/* Otherwise a longer outlook could bring a scrollbar, which would move everything sideways. */
@media (width > 44rem) { :global(html):has(.cards) { scrollbar-gutter: stable } }
