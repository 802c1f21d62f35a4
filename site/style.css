@import "stet/look";

/* The layouts. On a board, each has to show the connection's warning, any Hold, the headline and an
   owner's first No button without scrolling, down to README.md's least sizes. The home screen has to
   show its headline and any Hold.

   Roomy     the rules outside any media query
   Compact   narrow or short        Padding and text shrink.
   Narrow    up to 44rem wide       Things stack, as a card's buttons do below its prompt.
   Short     up to 40rem high       Titles are cut to one line.
   Sideways  up to 34rem high       This is a phone on its side. A board's outlook goes beside the
                                    cards, and the home screen's poll goes before its heading.

   They add up, so a sideways window is short and compact too. A media query can't have a name, so
   each sheet labels its own with these, and says why if it adds a condition. */

/* The blue of the sky at float altitude. Green, amber and red are kept for the answers. */
@palette { color: #2f4fb5; gray: cool }

/* A tone gives an element the color `--tone`, which can be read as text on the background. */
.tone-neutral { --tone: light-dark(#556074, #a3adc2) }
.tone-primary { --tone: light-dark(#2f4fb5, #93adff) }
.tone-success { --tone: light-dark(#0f7343, #4cd08d) }
.tone-warning { --tone: light-dark(#925d00, #f5b54a) }
.tone-danger { --tone: light-dark(#bb1f2f, #ff8289) }

.pill { padding: 0.05rem 0.55rem; border-radius: 1rem; background: color-mix(in srgb, var(--tone) 13%, transparent); color: var(--tone); font-size: 0.8125rem; font-weight: 600 }

/* For a verdict on a screen that has lost touch with the server. A Hold is never inside this. */
.stale { filter: grayscale(1); opacity: 0.7 }

/* Compact. These have to leave room for a Hold, the headline and a No button. */
@media (max-width: 44rem), (max-height: 40rem) {
  .not-live { padding: 0.25rem 0.5rem; font-size: 0.8125rem; line-height: 1.2 }
  #notices { inset-block-end: 0; max-width: calc(100% - 2rem); max-height: min(17svh, 5.5rem); margin-block: 0; padding-block: 0.25rem; overflow-y: auto; font-size: 0.8125rem; line-height: 1.2 }
}

.mission-clock { font-size: 1.125rem; font-weight: 650; white-space: nowrap }
.mission-clock small { display: inline; color: var(--muted-foreground); font-weight: 500 }

/* The narrowest phones need a smaller clock, for it to fit in the bar. */
@media (max-width: 24rem) { .mission-clock { font-size: 0.875rem } }

.short-form { max-width: 28rem }

.sign-in { width: 100%; max-width: 24rem; margin-inline: auto }
.signed-out { visibility: hidden }
.sign-in-again { width: 26rem; border: 0; background: none; box-shadow: none }
.sign-in-again[open] { display: grid; gap: 1rem }
.sign-in-again > .row { order: -1 }
.sign-in-again::backdrop { background: var(--background) }
.cards { display: grid; grid-template-columns: repeat(auto-fit, minmax(min(26rem, 100%), 1fr)); gap: 0.75rem }
