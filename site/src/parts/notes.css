.notes { padding: clamp(1rem, 3vw, 1.6rem); border: 1px dashed var(--faint); border-radius: 14px }
form { display: grid; grid-template-columns: 1fr auto; gap: 0.5rem }
form > * { margin: 0 }
select { grid-column: 1 / -1 }
small { overflow-wrap: anywhere }
