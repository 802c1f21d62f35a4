.timeline { --labels: 18rem; display: block; padding: 0.5rem 1.25rem }
.timeline > * { margin: 0 }
.line { display: grid; grid-template-columns: var(--labels) minmax(0, 1fr); align-items: center }
.lines, .track { position: relative }
ul { margin: 0; padding: 0; list-style: none }

.ruler .segmented { justify-self: start }
.ruler .track { height: 2.75rem }
.tick, .now-label { position: absolute; translate: -50%; font-size: 0.8125rem; line-height: 1.15; text-align: center; white-space: nowrap }
.tick { top: 0.25rem; color: var(--muted-foreground) }
.now-label { bottom: 0; padding: 0.15rem 0.45rem; border-radius: 0.3rem; background: var(--foreground); color: var(--background); font-weight: 600 }

.backdrop { position: absolute; inset: 0 0 0 var(--labels); pointer-events: none }
.backdrop > * { position: absolute; top: 0; bottom: 0 }
.rule { border-left: 1px solid color-mix(in srgb, var(--border) 70%, transparent) }
.band { border-inline: 1px solid var(--tone); background: color-mix(in srgb, var(--tone) 13%, transparent) }
.gap { background: repeating-linear-gradient(135deg, color-mix(in srgb, var(--tone) 20%, transparent) 0 5px, transparent 5px 11px) }
.mark { z-index: 1; width: 0; outline: 1px dashed var(--tone) }
.go-mark { outline-style: solid }
.past { z-index: 1; border-right: 2px solid var(--foreground); background: color-mix(in srgb, var(--card) 45%, transparent) }

.station, .shared, .timing { min-height: 3.5rem; padding-block: 0.375rem; border-top: 1px solid var(--border) }
.shared { border-top: 2px solid var(--muted-foreground) }
.who { position: relative; z-index: 2; display: flex; flex-wrap: wrap; gap: 0 0.5rem; align-items: center; padding-right: 1rem; overflow-wrap: anywhere }
.who h3 { margin: 0; font-size: 1.0625rem }
.who p { flex-basis: 100%; margin: 0; color: var(--muted-foreground); font-size: 0.875rem; font-variant-numeric: tabular-nums }
.times { white-space: nowrap }
.who q { flex-basis: 100%; font-size: 0.8125rem; font-style: italic }
.hand-over { min-height: 1.5rem; margin-left: auto; padding: 0 0.375rem; color: var(--muted-foreground); font-size: 0.75rem }

.timing .track { height: 1.625rem }

/* The usual neutral is too near the blue of a go that stands. */
:is(.go-mark, .launch).tone-neutral { --tone: light-dark(#8c8c8c, #808080) }
.pin { position: absolute; top: 50%; z-index: 2; width: 0.75rem; height: 0.75rem; translate: -50% -50%; rotate: 45deg; background: var(--tone); outline: 2px solid var(--card) }

.bar { position: relative; display: flex; gap: 0.4rem; align-items: center; justify-content: center; height: 1.625rem; border-radius: 0.35rem; font-size: 0.8125rem; font-weight: 500 }
.span { min-width: 2px; background: var(--tone) }
.cut-start { border-start-start-radius: 0; border-end-start-radius: 0 }
.cut-end { clip-path: polygon(0 0, calc(100% - 0.6rem) 0, 100% 50%, calc(100% - 0.6rem) 100%, 0 100%) }
.refusal { border: 1px solid var(--tone); background: color-mix(in srgb, var(--tone) 14%, var(--card)); color: var(--tone) }
.blank { border: 1px dashed var(--muted-foreground); background: var(--card); color: var(--muted-foreground) }
.off-axis { justify-content: start; color: var(--muted-foreground) }
.later { justify-content: end }
.missing { border-inline: 3px solid var(--tone); border-radius: 0; background: linear-gradient(var(--tone), var(--tone)) center / 100% 3px no-repeat }

/* These mark the ends that would have to move for there to be a window. */
.ends-early::after, .starts-late::before { content: ""; position: absolute; inset-block: -0.3rem; width: 0.35rem; border-radius: 0.2rem; background: light-dark(#e08600, #f5b54a); outline: 2px solid var(--card) }
.ends-early::after { right: 0 }
.starts-late::before { left: 0 }

/* Narrow */
@media (max-width: 44rem) {
  .timeline { --labels: 0rem; padding-inline: 0.75rem }
  .line { grid-template-columns: minmax(0, 1fr); gap: 0.35rem }
  .who { padding: 0.375rem 0 0.125rem; background: color-mix(in srgb, var(--card) 92%, transparent) }
  .station, .shared, .timing { padding-block: 0 0.625rem }
  .tick:nth-of-type(even) { display: none }
}
