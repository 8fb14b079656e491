.counts { display: flex; flex-wrap: wrap; gap: 0.6rem clamp(1.4rem, 5vw, 3rem) }
.counts dt { color: var(--muted-foreground); font-size: 0.88rem; font-weight: 400 }
.counts dd { margin: 0; font: 600 2rem / 1.1 var(--font-heading) }
.list { max-width: 32rem }
.counts .dot { margin-inline-end: 0.4em }

.split-bar { display: flex; height: 0.7rem; overflow: hidden; border-radius: 1rem; background: var(--rule) }
.on-time { background: var(--primary-text) }
.late { background: var(--lamp) }
.missed { background: var(--destructive) }
