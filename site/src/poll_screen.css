/* This is denser than the other screens, so that four systems fit on a laptop without scrolling. */
.board { display: grid; grid-template-columns: minmax(0, 1fr); gap: 0.75rem; margin-top: -0.75rem }
header { display: flex; flex-wrap: wrap; gap: 0.5rem 1rem; align-items: start }
hgroup { display: flex; flex: 1 1 24rem; flex-flow: row wrap; gap: 0.15rem 0.75rem; align-items: baseline; min-width: 0; overflow-wrap: anywhere }
.board > :global(*), hgroup > * { margin: 0 }
.briefing { max-width: none; overflow-wrap: anywhere; white-space: pre-line }

/* This leaves room below for the connection's warning, a Hold and the headline. An owner with more
   cards than fit scrolls them by themselves. */
.top { --least: 11rem; --room: 16rem; display: flex; flex-direction: column; gap: 0.75rem }
.top:has(.cards) { max-height: max(var(--least), 100svh - var(--look-bars) - var(--room)) }
.top:has(.cards) hgroup p { flex: 1 1 14rem; min-width: 0; overflow: hidden; text-overflow: ellipsis; white-space: nowrap }
.cards { grid-auto-rows: max-content; overflow-y: auto }

@media (max-width: 44rem), (max-height: 40rem) {
  .board, .top, .cards { gap: 0.5rem }
  .top { --room: 14.5rem }
  .top:has(.cards) h1 { font-size: 1.125rem }
}

/* In a short window, the heading gives way to the first No button. */
@media (max-height: 40rem) {
  .top { --room: 13.25rem }
  header { row-gap: 0.25rem }
  hgroup { flex-wrap: nowrap }
  h1 { overflow: hidden; font-size: 1.125rem; text-overflow: ellipsis; white-space: nowrap }
  hgroup p, .top:has(.cards) hgroup p { flex: 1 1 0; min-width: 5rem; overflow: hidden; text-overflow: ellipsis; white-space: nowrap }
}

/* A phone on its side has no room below the cards, so the outlook goes beside them. The director's
   buttons follow the cards, and scroll with them. */
@media (max-height: 34rem) and (orientation: landscape) {
  .board:has(.cards) { grid-template: auto 1fr / minmax(0, 1fr) minmax(0, 1fr); align-items: start }
  .board > :global(*) { grid-column: 1 / -1 }
  .top:has(.cards) { --room: 1.5rem; grid-area: 1 / 1 / 3 / 2; overflow-y: auto }
  .top:has(.cards) ~ :global(.verdict), .top:has(.cards) + :global(.alert) { grid-column: 2 }
  .top:has(.cards) header { display: contents }
  .top:has(.cards) :is(hgroup, .cards) { flex: none }
  .top:has(.cards) header > :global(.row) { order: 1 }
}

/* Otherwise a longer outlook could bring a scrollbar, which would move everything sideways. */
@media (width > 44rem) { :global(html):has(.cards) { scrollbar-gutter: stable } }
