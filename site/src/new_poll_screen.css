.new-poll { max-width: 40rem }
fieldset { display: grid; gap: 0.5rem }
.system-row { display: grid; grid-template-columns: 1fr 1fr auto; gap: 0.5rem; align-items: start }
.system-row :is(input, select) { width: 100% }
