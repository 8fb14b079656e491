@import "stet/look";

@palette { color: #17666b; gray: warm }

:root {
  --font-heading: "Iowan Old Style", "Palatino Linotype", Palatino, Charter, Georgia, "Liberation Serif", serif;
  --radius: 10px;
  --paper: light-dark(#faf7f0, #161513);
  --sheet: light-dark(#fffefb, #1f1e1b);
  --rule: light-dark(#e4ded0, #38352f);
  --faint: light-dark(#a39c8d, #7d776b);
  --night: #143e42;
  --lamp: #f2b544;
}

body, .shell > header { background: var(--paper) }
h1, h2, h3, p, ul, ol, dl, form, figure, hgroup, main footer { margin: 0 }
h1, h2 { font-family: var(--font-heading); font-weight: 600; letter-spacing: -0.01em }
h1 { font-size: clamp(1.7rem, 4vw, 2.3rem) }
h2 { font-size: 1.45rem }
button.link { font-size: 0.88rem }

.page {
  display: grid;
  grid-template-columns: minmax(0, 1fr);
  align-content: start;
  gap: 1.3rem;
  width: 100%;
  max-width: 70rem;
  margin-inline: auto;
  padding: clamp(1rem, 3vw, 2rem) clamp(0.8rem, 3vw, 2rem) 3rem;
}

.brand img { width: 1.6rem; height: 1.6rem }

.panel {
  padding: clamp(1rem, 3vw, 1.6rem);
  border: 1px solid var(--rule);
  border-radius: 14px;
  background: var(--sheet);
}

/* Two panels side by side, if there's room. */
.panels { display: grid; grid-template-columns: repeat(auto-fit, minmax(min(24rem, 100%), 1fr)); gap: 1.2rem; align-items: start }

.eyebrow {
  font-size: 0.78rem;
  font-weight: 600;
  letter-spacing: 0.08em;
  text-transform: uppercase;
}

/* Each activity keeps one color on every screen. */
.tint-0 { --tint: #2f7fc1 }
.tint-1 { --tint: #1fa187 }
.tint-2 { --tint: #8e63c9 }
.tint-3 { --tint: #e0603f }
.tint-4 { --tint: #dda322 }
.tint-5 { --tint: #d9619b }
.tint-6 { --tint: #7fa63a }
.tint-7 { --tint: #7d8a99 }
.tint-8 { --tint: #a56a43 }
.tint-9 { --tint: #35b4d4 }

.dot {
  display: inline-block;
  flex: none;
  width: 0.75em;
  height: 0.75em;
  border-radius: 50%;
  background: var(--tint, var(--faint));
}

/* A screen's heading, with its controls beside it. */
.title { display: flex; flex-wrap: wrap; align-items: center; justify-content: space-between; gap: 0.6rem 1rem }
.title select { width: auto }

.figures :is(table, thead, tbody, tr, th, td), .figures { --row-background: var(--sheet); --background: var(--sheet) }
.figures td.chart { padding-block: 0 }

/* Three short points, side by side. */
.points { display: grid; grid-template-columns: repeat(auto-fit, minmax(15rem, 1fr)); gap: 1.2rem 2rem; padding: 0; list-style: none }
.points li { margin: 0; padding-top: 0.8rem; border-top: 2px solid var(--foreground) }
.points h2 { font-size: 1.2rem }
.points p { color: var(--muted-foreground) }
