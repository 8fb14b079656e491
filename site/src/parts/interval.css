.interval {
  position: relative;
  display: block;
  width: 100%;
  height: 2rem;
  background: linear-gradient(to left, var(--rule) 1px, transparent 0) 0 0 / calc(100% / var(--lines)) 100%;
}

.interval > span { position: absolute; top: 50%; translate: 0 -50% }
.interval > .point { translate: -50% -50% }

.zero { width: 1.5px; height: 100%; background: var(--foreground) }
.band, .reach { height: 0.85rem; border-radius: 3px }
.band { background: color-mix(in srgb, var(--tint) 45%, var(--sheet)) }
.reach { background: repeating-linear-gradient(135deg, var(--tint) 0 1px, transparent 1px 4px) }
.point { width: 0.85rem; height: 0.85rem; border: 2px solid var(--sheet); border-radius: 50%; background: var(--tint); box-sizing: content-box }

.key { --tint: var(--faint); display: flex; flex-wrap: wrap; gap: 0.3rem 1.3rem; max-width: none; font-size: 0.85rem }
.key > span { display: inline-flex; align-items: center; gap: 0.45rem }
.key .band, .key .reach { flex: none; width: 1.6rem }
.key .zero { height: 1rem }
