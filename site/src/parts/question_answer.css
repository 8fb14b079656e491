.answer { display: grid; grid-template-columns: repeat(auto-fit, minmax(min(19rem, 100%), 1fr)); gap: 1rem 2.5rem; align-items: center }
.words { display: grid; gap: 0.4rem }
.headline { font: 600 clamp(1.5rem, 4vw, 2.1rem) / 1.15 var(--font-heading) }
.headline.settled { color: var(--primary-text) }
