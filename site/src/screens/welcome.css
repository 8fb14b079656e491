.welcome { gap: 2.6rem }
.opening { display: grid; grid-template-columns: 1.25fr 1fr; gap: 2rem 3.5rem; align-items: center }
.pitch { display: grid; gap: 1.1rem; justify-items: start }
.pitch .eyebrow, em { color: var(--primary-text) }
.pitch h1 { font-size: clamp(2.4rem, 6vw, 4rem); line-height: 1.02; letter-spacing: -0.025em }
.pitch p:not(.eyebrow) { color: var(--muted-foreground); font-size: 1.1rem }

figcaption { display: flex; flex-wrap: wrap; gap: 0.2rem 1rem; font-size: 0.85rem }
figcaption > span:first-child { flex-basis: 100% }

@media (max-width: 52rem) {
  .opening { grid-template-columns: 1fr }
}
