.prompt {
  display: grid;
  gap: 1.2rem;
  padding: clamp(1.1rem, 3.5vw, 2rem);
  border: 0;
  border-radius: 18px;
  background: radial-gradient(circle at 100% 0, #1f6368, var(--night) 60%);
  color: #fbf7ee;
  box-shadow: 0 14px 34px -18px #0b2b2e;
}

.eyebrow { color: var(--lamp) }
h2 { font-size: clamp(1.7rem, 5vw, 2.6rem); line-height: 1.15; color: inherit }
button:focus-visible { outline: 2px solid var(--lamp); outline-offset: 2px }

.choices { display: grid; grid-template-columns: repeat(auto-fill, minmax(min(13rem, 45%), 1fr)); gap: 0.6rem }

.choices button {
  display: flex;
  align-items: center;
  justify-content: space-between;
  gap: 0.5rem;
  min-height: 3.6rem;
  padding: 0.5rem 0.9rem;
  border-radius: 12px;
  background: #fbf7ee;
  color: #1d2a2b;
  font-weight: 600;
  text-align: start;
  overflow-wrap: anywhere;
  transition: translate 0.1s;
}

.choices button:hover { background: #fff; translate: 0 -2px }
kbd { border-color: #d9d2c2; background: none; color: #6b665b }

footer { display: flex; flex-wrap: wrap; align-items: center; gap: 0.5rem }
footer p { flex: 1 1 14rem; max-width: none; color: #c5dcdb; font-size: 0.92rem }
footer button { width: auto; padding: 0.5rem 0.9rem; border: 1px solid #6c9a9b; border-radius: 10px; color: inherit }
footer button:enabled:hover { background: #ffffff1f }

.compact { grid-template-columns: auto 1fr; gap: 0.6rem 1rem; padding: 0.9rem 1.1rem }
.compact h2 { font-size: 1.4rem }
.compact footer { grid-area: 1 / 2; justify-content: end }
.compact footer p { text-align: end }
.compact .choices { grid-column: 1 / -1; display: flex; flex-wrap: wrap; gap: 0.4rem }
.compact .choices button { flex: auto; justify-content: center; width: auto; min-height: 2.5rem; padding-inline: 0.6rem; font-size: 0.88rem }
.compact kbd { display: none }

@media (max-width: 44rem) {
  .compact { grid-template-columns: 1fr }
  .compact footer { grid-area: auto; justify-content: start }
  .compact footer p { flex-basis: 9rem; text-align: start }
}

@media (prefers-reduced-motion: no-preference) {
  .prompt { animation: arrive 0.35s ease-out }
}

@keyframes arrive {
  from { translate: 0 -0.6rem }
}
