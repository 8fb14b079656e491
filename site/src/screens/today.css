.quiet { display: flex; flex-wrap: wrap; align-items: center; gap: clamp(1rem, 3vw, 1.6rem) }
.quiet hgroup { flex: 1 1 14rem }
.quiet > :global(svg) { flex: none; width: 2.8rem; height: 2.8rem; color: var(--primary-text); stroke-width: 1.3 }
.quiet h2 { font-size: 1.7rem }

.halves { display: grid; grid-template-columns: 3fr 2fr; gap: 1.2rem; align-items: start }
.halves > * { min-width: 0 }

.asked { display: grid; gap: 0; margin: 0; padding: 0; list-style: none }

.asked li {
  display: grid;
  grid-template-columns: 4.6rem 1fr auto 6rem;
  align-items: center;
  gap: 0.6rem;
  min-height: 2.8rem;
  margin: 0;
  border-top: 1px solid var(--rule);
}

.asked time { font-variant-numeric: tabular-nums; color: var(--muted-foreground); font-size: 0.9rem }
.asked :global(button) { justify-self: end }

.expect { margin-top: 1rem }

@media (max-width: 52rem) {
  .halves { grid-template-columns: 1fr }
  .asked li { grid-template-columns: 4.2rem 1fr auto auto; gap: 0.3rem }
}
