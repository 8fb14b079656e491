form { display: flex; flex-wrap: wrap; align-items: end; gap: 0.5rem }
form > * { margin: 0 }
label { flex: 1 1 10rem }
button { align-self: end }
