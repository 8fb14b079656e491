.mark {
  display: inline-block;
  flex: none;
  width: var(--mark-size, 0.8rem);
  height: var(--mark-size, 0.8rem);
  border-radius: 50%;
  background: var(--tint, var(--sheet));
}

.mark[data-status="missed"] { border: 1.5px solid var(--foreground) }
.mark[data-status="waiting"] { border: 2px dotted var(--primary-text) }
.mark.away { background: var(--rule) }
