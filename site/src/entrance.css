.entrance { display: grid; grid-template-columns: 1fr 1fr; min-height: 100dvh }
aside { display: grid; gap: 1.25rem; align-content: center; padding: clamp(1.5rem, 6vw, 6rem); background: linear-gradient(#0a1233, #1d3489 70%, #3a63d0); color: white }
p { margin: 0 }
.name { display: flex; gap: 0.5rem; align-items: center; font-size: 1.25rem; font-weight: 650 }
.motto { font-size: clamp(1.375rem, 3vw, 2.5rem); font-weight: 700; line-height: 1.15 }
svg { width: min(100%, 28rem); margin-top: 1rem }
.window { fill: #4cd08d30 }
.span { fill: #ffffff59 }
.shared { fill: #4cd08d }
main { place-self: center; width: min(100%, 27rem); padding: 1.5rem }

/* Narrow */
@media (max-width: 44rem) {
  .entrance { grid-template: auto 1fr / 1fr }
  main { align-self: start }
}
