/* The cutting sheet, on the screen and on paper. */
.sheet { display: grid; grid-template-columns: minmax(0, 1fr); gap: 1rem; padding: 1.25rem }
.sheet > header { display: flex; align-items: center; justify-content: space-between; gap: 1rem }
.sheet h2 { font-size: 1.4rem }
.sheet h2 small { font: 400 0.9rem var(--font-sans) }
.sheet tbody strong { font-size: 1.05rem }
.named-shape { display: flex; align-items: center; gap: 0.7rem }
/* A cell cuts off what doesn't fit, which would lose a name's ", mirror" or the end of a reason. */
.named-shape strong, .sheet tbody .problem { min-width: 0; white-space: normal; overflow-wrap: break-word }
.edge-cell { display: grid; white-space: normal }
.seam-note { display: grid; gap: 0.5rem; padding-top: 1rem; border-top: 1px solid var(--border); break-inside: avoid }
.seam-note .lead { font-weight: 400 }

@media print {
  html, body { background: none }
  .app, .sheet { padding: 0; border: none; box-shadow: none }
  .app :is([role="tablist"], .sheet > header button, .rack, .masthead p, .masthead > svg) { display: none }
  /* On paper a column shrinks to fit, which mustn't split a short cut. */
  .edge-cell { min-width: 8rem }
  /* A second copy's row repeats its panel's name, which mustn't widen another column. */
  .sheet tbody .problem { overflow-wrap: anywhere }
  .sea { print-color-adjust: exact }
}
