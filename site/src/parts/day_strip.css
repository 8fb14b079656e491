.strip { --mark-size: 1.3rem }

.track {
  position: relative;
  height: 2.6rem;
  border: 1px solid var(--rule);
  border-radius: 8px;
  background: repeating-linear-gradient(135deg, var(--rule) 0 1px, transparent 1px 8px);
}

.past {
  height: 100%;
  border-right: 2px solid var(--primary-text);
  border-radius: 7px 0 0 7px;
  background: color-mix(in srgb, var(--primary) 9%, var(--sheet));
}

.pin { position: absolute; top: 50%; display: flex; translate: -50% -50% }
.ends { display: flex; justify-content: space-between; margin-top: 0.3rem; font-size: 0.82rem }
