ul { display: grid; gap: 0.4rem; padding: 0; list-style: none }
li { display: grid; grid-template-columns: auto 1fr 5rem; align-items: center; gap: 0.7rem; margin: 0 }
li button { justify-self: end }
.retired input { color: var(--muted-foreground); text-decoration: line-through }
form { display: grid; grid-template-columns: 1fr auto; gap: 0.5rem }
form > * { margin: 0 }
