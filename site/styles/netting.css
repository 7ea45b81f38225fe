/* Twine and knots. Widths are in the units of drawing/paths.stet, so they scale with the mesh. */
.twine, .knots, .loose-ends, .cut-knots { fill: none; stroke-linecap: round; stroke-linejoin: round }
.outline { fill: var(--twine); fill-opacity: var(--outline-opacity, 0.08) }
.twine { stroke: var(--twine); stroke-width: 0.9 }
.knots { display: var(--knots-display, inline); stroke: var(--knot); stroke-width: 2.8 }
.loose-ends { stroke: currentColor; stroke-width: 1.3 }
.cut-knots { stroke: currentColor; stroke-width: 4.4 }
.snip-point { color: var(--point) }
.snip-bar { color: var(--bar) }
.snip-sideways { color: var(--sideways) }

.panel-drawing { display: block; width: 100% }
/* These are inherited, so that the close-ups of the same netting still show its knots. */
.distant { --knots-display: none; --outline-opacity: 0.25 }
.panel-drawing text { font-size: 17px; font-weight: 600 }
.dimension path { fill: none; stroke: var(--sea-muted) }
.dimension text { fill: var(--knot); text-anchor: middle }

.knife, .needle { fill: none; stroke: #fff; stroke-width: 1.5; vector-effect: non-scaling-stroke }

.close-up { width: 100%; border-radius: 0.5rem; background: #00000040 }
.close-up text { fill: currentColor; font-size: 7.5px; font-weight: 700; text-anchor: middle; dominant-baseline: central }
.close-up .done { opacity: 0.4 }

@media (prefers-reduced-motion: no-preference) {
  .carriage { transition: translate 0.2s }
}

@media screen and (max-width: 36rem) {
  /* The zoom buttons get a strip of their own. */
  .panel-drawing { margin-bottom: 2.5rem }
  .panel-drawing text { font-size: 30px }
}

.silhouette { display: grid; flex: none; place-content: center; color: var(--problem) }
.app .silhouette { width: 2.6rem; height: 2.1rem; fill: var(--primary-text) }
