.panels { display: grid; grid-template-columns: repeat(auto-fit, minmax(min(24rem, 100%), 1fr)); gap: 1.2rem; align-items: start }
.leave { display: grid; grid-template-columns: 1fr auto; align-items: end; gap: 0.5rem }
.leave > * { margin: 0 }
.leave button { align-self: end }
