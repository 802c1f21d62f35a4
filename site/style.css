@import "stet/look";

/* The blue of the sky at float altitude. Green, amber and red are kept for the answers. */
@palette { color: #2f4fb5; gray: cool }

.doorway { padding-top: 10vh }
.doorway > hgroup { text-align: center }
.doorway .brand { display: flex; gap: 0.5rem; align-items: center; justify-content: center; color: var(--primary-text); font-size: 1.75rem; font-weight: 700 }
.short-form { max-width: 28rem }

.sign-in { width: 100%; max-width: 24rem; margin-inline: auto }
.signed-out { visibility: hidden }
.sign-in-again { width: 26rem; border: 0; background: none; box-shadow: none }
.sign-in-again[open] { display: grid; gap: 1rem }
.sign-in-again > .row { order: -1 }
.sign-in-again::backdrop { background: var(--background) }
fieldset[name=code] { display: contents }
