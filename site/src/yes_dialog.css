.yes-dialog { width: 30rem }
fieldset { display: grid; gap: 0.5rem }
.when { display: grid; grid-template-columns: 1fr 1fr; gap: 0.5rem }
.when input { width: 100%; min-width: 0 }
.clock { font-size: 1.125rem; font-weight: 600 }
.shortcuts-row { display: grid; grid-template-columns: repeat(4, auto); gap: 0.375rem }
.shortcuts-row :global(button) { padding-inline: 0.25rem; white-space: nowrap }
.preview { display: grid; gap: 0.25rem; align-content: start; min-height: 6.5rem; padding: 0.75rem; border-radius: var(--radius); background: var(--muted); font-size: 0.875rem }
.preview p { margin: 0 }
.outcome { color: var(--tone); font-weight: 650 }
