.weekdays { display: flex; flex-flow: row wrap; gap: 0.4rem }

.weekdays label {
  position: relative;
  display: block;
  flex: 1;
  margin: 0;
  padding: 0.5rem 0;
  border: 1px solid var(--input);
  border-radius: var(--radius);
  font-size: 0.9rem;
  text-align: center;
}

.weekdays input { position: absolute; inset: 0; width: 100%; height: 100%; margin: 0; opacity: 0; cursor: pointer }
.weekdays label:has(:checked) { border-color: var(--primary); background: var(--primary); color: var(--primary-foreground) }
.weekdays label:has(:focus-visible) { outline: 2px solid var(--ring); outline-offset: 2px }

.hours { display: grid; grid-template-columns: repeat(auto-fit, minmax(7rem, 1fr)); gap: 0.6rem }
footer { padding: 0; border: 0 }
