/* style.css names the layouts, and says what each has to keep in view.

   An owner's heading and cards may only be as tall as leaves --outlook-room of the window, after
   which the cards scroll by themselves. That room is for the page's padding, the connection's
   warning, a Hold and the headline, so each layout sets it by how large it draws those.
   src/poll_screen.tests measures whether it's enough. */

/* Roomy. This is denser than the other screens, so that four systems fit on a laptop. */
.board { display: grid; grid-template-columns: minmax(0, 1fr); gap: 0.75rem; margin-top: -0.75rem }
header { display: flex; flex-wrap: wrap; gap: 0.5rem 1rem; align-items: start }
hgroup { display: flex; flex: 1 1 24rem; flex-flow: row wrap; gap: 0.15rem 0.75rem; align-items: baseline; min-width: 0; overflow-wrap: anywhere }
.board > :global(*), hgroup > * { margin: 0 }
.briefing { max-width: none; overflow-wrap: anywhere; white-space: pre-line }
.top { display: flex; flex-direction: column; gap: 0.75rem }
.cards { grid-auto-rows: max-content; overflow-y: auto }

.has-cards {
  --outlook-room: 16rem; /* for all of those at full size */
  --first-card-room: 11rem; /* for a one-line heading and a card, however short the window is */
  max-height: max(var(--first-card-room), 100svh - var(--look-bars) - var(--outlook-room));
}

/* These keep a No button still. The director's line would move it by wrapping, and a longer outlook
   by bringing a scrollbar. */
.has-cards hgroup p { flex: 1 1 14rem; min-width: 0; overflow: hidden; text-overflow: ellipsis; white-space: nowrap }
@media (width > 44rem) { :global(html):has(.cards) { scrollbar-gutter: stable } }

/* Compact */
@media (max-width: 44rem), (max-height: 40rem) {
  .has-cards { --outlook-room: 14.5rem } /* They're drawn smaller, but wrap on a phone. */
  .has-cards h1 { font-size: 1.125rem }
  .board, .top, .cards { gap: 0.5rem }
}

/* Short. The heading is cut to one line, to give way to the first No button. */
@media (max-height: 40rem) {
  .has-cards { --outlook-room: 13.25rem } /* They're no smaller, but the cards need what's spare. */
  header { row-gap: 0.25rem }
  hgroup { flex-wrap: nowrap }
  h1 { overflow: hidden; font-size: 1.125rem; text-overflow: ellipsis; white-space: nowrap }
  .top hgroup p { flex: 1 1 0; min-width: 5rem; overflow: hidden; text-overflow: ellipsis; white-space: nowrap }
}

/* Sideways. There's no room below the cards, so the outlook goes beside them if the window is wider
   than it's tall. */
@media (max-height: 34rem) and (orientation: landscape) {
  .has-cards { --outlook-room: 1.5rem } /* Only the page's padding is left to allow for. */
  .board:has(.cards) { grid-template: auto 1fr / minmax(0, 1fr) minmax(0, 1fr); align-items: start }
  .board > :global(*) { grid-column: 1 / -1 }
  .board > .has-cards { grid-area: 1 / 1 / 3 / 2; overflow-y: auto }
  .has-cards ~ :global(.verdict), .has-cards + :global(.alert) { grid-column: 2 }

  /* The director's buttons follow the cards, and scroll with them. */
  .has-cards header { display: contents }
  .has-cards :is(hgroup, .cards) { flex: none }
  .has-cards header > :global(.row) { order: 1 }
}
