.news { display: grid; grid-template-columns: repeat(auto-fit, minmax(min(18rem, 100%), 1fr)); gap: 0.7rem; padding: 0; list-style: none }

.news li {
  display: flex;
  align-items: center;
  gap: 1rem;
  margin: 0;
  padding: 0.9rem 1.1rem;
  border-radius: 12px;
  background: color-mix(in srgb, var(--tint) 15%, var(--sheet));
}

.news :global(svg) { flex: none; width: 2.2rem; height: 2.2rem; color: var(--tint) }
.news strong { display: block; font-size: 1.15rem }
