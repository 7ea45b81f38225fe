/* The page's frame, and the parts that every screen uses. */
:root {
  --font-heading: "Iowan Old Style", Charter, Georgia, "Liberation Serif", serif;
  --sand: #f3eee2;
  --problem: #b3261e;
  --sea: #0b2f3a;
  --sea-line: #ffffff1f;
  --sea-muted: #9fc3c8;
  --twine: #8fd3c7;
  --knot: #e4f6f0;
  --point: #ffd35c;
  --bar: #ff7d66;
  --sideways: #c79bff;
}

@media screen and (prefers-color-scheme: dark) {
  :root { --sand: #080f11; --problem: #ffb4a9 }
}

html, body { background: var(--sand) }

.app { max-width: 84rem; margin-inline: auto; padding: 1rem 1.5rem 3rem }
.app :is(p, h2, h3) { margin: 0 }
.app :is(p, h3, dt, li) { overflow-wrap: anywhere }
.app h2 { font-family: var(--font-heading) }

.masthead { display: flex; flex-wrap: wrap; align-items: center; gap: 0.75rem; margin-bottom: 1rem }
.masthead > svg {
  box-sizing: content-box;
  width: 1.5rem;
  height: 1.5rem;
  padding: 0.65rem;
  border-radius: 0.7rem;
  background: var(--sea);
  color: var(--point);
}
.masthead hgroup { flex: 1 1 14rem; display: block }
.masthead h1 { margin: 0; font-size: 1.6rem; line-height: 1.1 }
.masthead p { margin: 0; color: var(--muted-foreground) }
.masthead [role="tab"] { font-size: 1.05rem }

/* A rack has a tile for each panel or seam, and the one that's open is on the bench below it. */
.rack { display: flex; gap: 0.6rem; overflow-x: auto; margin: -3px -3px 0.6rem; padding: 3px 3px 0.4rem }
.rack .tile {
  display: flex;
  flex: none;
  align-items: center;
  gap: 0.7rem;
  width: auto;
  min-height: 3.4rem;
  padding: 0.4rem 0.9rem;
  border: 1px solid var(--border);
  border-radius: 0.7rem;
  background: var(--card);
  text-align: left;
}
.rack .tile[aria-pressed="true"] { border-color: var(--primary-text); box-shadow: 0 0 0 1px var(--primary-text) }
.rack .tile.add { border: 1px dashed var(--muted-foreground); background: none; color: var(--primary-text) }
.tile :is(strong, small) { display: block; line-height: 1.3 }
.tile small { color: var(--muted-foreground) }

.bench { display: grid; grid-template-columns: 22rem minmax(0, 1fr); gap: 1rem; align-items: start }
.controls { --gap: 0.8rem; padding: 1rem }
.controls h2 { font-size: 1.2rem }
.name-and-remove { display: grid; grid-template-columns: 1fr auto; gap: 0.4rem; align-items: end }
.name-and-remove h2 { align-self: center }
.pair { display: grid; grid-template-columns: 1fr 1fr; gap: 0.6rem; align-items: start }
.controls :is(input:not([type="checkbox"]), select) { width: 100%; min-width: 0 }
.controls label { gap: 0.3rem; line-height: inherit }

.notation { font-family: ui-monospace, "DejaVu Sans Mono", monospace }
/* A cut keeps its spaces, and wraps even if it has none. */
strong.notation { white-space: pre-wrap; overflow-wrap: anywhere }
.problem { display: block; color: var(--problem) }
.problem:not(:empty) { margin-top: 0.25rem }

/* Netting is drawn pale on dark water. */
.sea { overflow: clip; border-radius: 0.8rem; background: var(--sea); color: #f2faf8 }
.sea button { border-color: transparent; background: #284852; color: inherit }
.sea button:enabled:hover { background: #3b5a63 }

.figures {
  display: flex;
  flex-wrap: wrap;
  gap: 0.5rem 2.5rem;
  margin: 0;
  padding: 0.9rem 1.25rem;
  border-bottom: 1px solid var(--sea-line);
}
.figures > div { display: block }
.figures dt, .figures dd.detail { color: var(--sea-muted); font-size: 0.82rem; font-weight: 400 }
.figures dd { margin: 0; font-size: 1.1rem; font-weight: 600; line-height: 1.35 }
.figures .main-figure { margin-right: auto }
.figures .main-figure dd { font: 700 2.2rem/1.15 var(--font-heading) }

.key { display: flex; flex-wrap: wrap; gap: 0.2rem 1.5rem; margin: 0; padding: 0.6rem 1.25rem; list-style: none }
.key li { margin: 0; color: var(--sea-muted); font-size: 0.85rem }
.key b { margin-right: 0.45rem }

.sea section h3, .whereabouts { color: var(--sea-muted); font: 400 0.85rem/1.3 var(--font-sans); letter-spacing: 0 }
.instruction { font: 700 1.25rem/1.2 var(--font-heading) }
/* All of a line's shapes share one cell, which is as tall as the tallest. */
.steady-words { display: grid; font-variant-numeric: tabular-nums; font-kerning: none }
.steady-words > * { grid-area: 1 / 1 }
.steady-words [data-room] { visibility: hidden }
.steady-words [data-room]::before { content: attr(data-room) }
.stepper { display: grid; grid-template-columns: auto 1fr; gap: 0.4rem }
.stepper input { grid-column: 1 / -1; width: 100%; margin-block: 0.3rem; touch-action: pan-y }

.nothing-drawn {
  display: grid;
  place-content: center;
  justify-items: center;
  gap: 0.7rem;
  min-height: 28rem;
  padding: 2rem;
  text-align: center;
}
.nothing-drawn > svg { width: 2.2rem; height: 2.2rem; color: var(--sea-muted) }
.nothing-drawn.refused > svg { color: var(--bar) }
.nothing-drawn h3 { font-size: 1.4rem }
.nothing-drawn p { max-width: 30rem; color: var(--sea-muted) }

@media (max-width: 56rem) {
  .app { padding-inline: 0.75rem }
  .bench { grid-template-columns: minmax(0, 1fr) }
  .figures .main-figure { flex-basis: 100% }
  .nothing-drawn { min-height: 14rem }
}
