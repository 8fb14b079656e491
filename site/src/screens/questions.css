.sentence { max-width: none; padding-bottom: 1rem; border-bottom: 1px solid var(--rule); font: 500 clamp(1.2rem, 3vw, 1.55rem) / 2 var(--font-heading) }

.sentence :is(input, select) {
  display: inline-block;
  width: auto;
  max-width: 100%;
  height: auto;
  margin-inline: 0.15em;
  padding-block: 0.1rem;
  color: var(--primary-text);
  font: inherit;
  font-weight: 600;
  line-height: 1.4;
  field-sizing: content;
}

.sentence input { width: 2.6em; text-align: center }
.kept header { display: flex; align-items: baseline; justify-content: space-between; gap: 1rem; margin: 0 }
.kept h3 { font-size: 1.1rem }
