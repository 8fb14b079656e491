.week-bar { display: flex; gap: 2px; height: 3.4rem; overflow: hidden; border-radius: 10px }

.week-bar > span {
  container-type: inline-size;
  display: flex;
  flex-basis: 0;
  align-items: center;
  border-bottom: 6px solid var(--tint);
  background: color-mix(in srgb, var(--tint) 38%, var(--sheet));
}

.week-bar > span > span { overflow: hidden; padding-inline: 0.6rem; font-size: 0.85rem; font-weight: 600; text-overflow: ellipsis; white-space: nowrap }

@container (max-width: 4.5rem) {
  .week-bar > span > span { display: none }
}

.share strong { font-size: 1.1rem }
