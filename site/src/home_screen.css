.poll {
  position: relative;
  display: grid;
  gap: 0.75rem;
  align-content: start;
  padding: 1.25rem 1.5rem;
  border: 1px solid var(--border);
  border-inline-start: 0.5rem solid var(--tone);
  border-radius: var(--radius);
  background: var(--card);
  overflow-wrap: anywhere;
}

.poll:hover { border-color: var(--tone) }
.poll > * { max-width: none; margin: 0 }
.poll h2 a { color: inherit; text-decoration: none }

/* The whole card is the link. */
.poll h2 a::after { content: ""; position: absolute; inset: 0; z-index: 1 }

.headline { color: var(--tone); font-size: 1.5rem; font-weight: 700; line-height: 1.15 }
.poll > .left { margin-top: -0.5rem; text-align: start }
ul { display: flex; flex-wrap: wrap; gap: 0.375rem; padding: 0; list-style: none }

/* Short. That's up to 48rem high if it's narrow too, since the heading and the title wrap there. */
@media (max-height: 40rem), (max-width: 44rem) and (max-height: 48rem) {
  :global(main):has(.poll) { display: flex; flex-direction: column; gap: 0.5rem; padding-top: 0.5rem }
  :global(main):has(.poll) > :global(.not-live), header, .cards { margin-block: 0 }
  .poll { gap: 0.5rem; padding: 0.5rem 0.75rem }
  .poll hgroup > * { overflow: hidden; text-overflow: ellipsis; white-space: nowrap }
  .headline { font-size: 1.125rem }
  .poll > .danger { padding: 0.25rem 0.5rem }
}

/* Sideways. The poll goes before the heading. */
@media (max-height: 34rem) { :global(main):has(.poll) > :global(.not-live), .cards { order: -1 } }
