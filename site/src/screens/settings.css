.leave { display: grid; grid-template-columns: 1fr auto; align-items: end; gap: 0.5rem }
.leave > * { margin: 0 }
.leave button { align-self: end }
