/* Twine and knots. Widths are in the units of drawing/paths.stet, so they scale with the mesh. */
.twine, .knots, .loose-ends, .cut-knots { fill: none; stroke-linecap: round; stroke-linejoin: round }
.outline { fill: var(--twine); fill-opacity: 0.08 }
.twine { stroke: var(--twine); stroke-width: 0.9 }
.knots { stroke: var(--knot); stroke-width: 2.8 }
.loose-ends { stroke: currentColor; stroke-width: 1.3 }
.cut-knots { stroke: currentColor; stroke-width: 4.4 }
.snip-point { color: var(--point) }
.snip-bar { color: var(--bar) }

.panel-drawing { display: block; width: 100% }
.panel-drawing text { font-size: 17px; font-weight: 600 }
.dimension path { fill: none; stroke: var(--sea-muted) }
.dimension text { fill: var(--knot); text-anchor: middle }

@media screen and (max-width: 36rem) {
  .panel-drawing text { font-size: 30px }
}
