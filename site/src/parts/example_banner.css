.banner {
  display: flex;
  flex-wrap: wrap;
  align-items: center;
  gap: 0.5rem;
  padding: 0.55rem 0.9rem;
  border-radius: var(--radius);
  background: color-mix(in srgb, var(--lamp) 22%, var(--paper));
  font-size: 0.92rem;
}

p { flex: 1 1 18rem; max-width: none }
button { background: var(--sheet) }
