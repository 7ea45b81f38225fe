/* The Seams screen. */
.joining-pattern { display: grid; gap: 0.6rem }
.sea .joining-pattern { padding: 1rem 1.25rem }
.sea :is(.doubled, .side-note, .half-note) { color: var(--sea-muted) }
.lead { font-weight: 600 }
.phrases { display: flex; flex-wrap: wrap; gap: 0.4rem; margin: 0; padding: 0; list-style: none }
.phrases li { margin: 0; padding: 0.3rem 0.75rem; border: 1px solid #80808066; border-radius: 0.5rem }
.sea .phrases { font-size: 1.15rem }
.sea .phrases b { color: var(--point) }

.sewing-guide {
  display: flex;
  flex-wrap: wrap;
  align-items: center;
  gap: 0.5rem 2rem;
  padding: 0.8rem 1.25rem;
  border-block: 1px solid var(--sea-line);
  background: var(--sea);
  /* A long seam scrolls under its buttons. */
  position: sticky;
  top: 0;
}
.sewing-guide > div { flex: 3 1 18rem }
.sewing-guide > .stepper { flex: 1 1 14rem }
.instruction.double, .key .double { color: var(--point) }

/* Each piece's last lower mesh hangs over into the next, so there's more padding on the right. */
.seam-drawing {
  display: grid;
  grid-template-columns: repeat(auto-fill, minmax(15rem, 1fr));
  row-gap: 1.5rem;
  padding: 1.5rem 3rem 1rem 1.25rem;
}
.seam-drawing svg { width: 100%; overflow: visible; fill: none; stroke-linecap: round; stroke-linejoin: round }
.seam-drawing text { fill: var(--knot); font-size: 10px; text-anchor: middle; dominant-baseline: central }
.mesh, .beyond { stroke: var(--twine); stroke-width: 1.4 }
.beyond { opacity: 0.35 }
.double .longer-edge .mesh { fill: var(--point); fill-opacity: 0.16; stroke: var(--point) }
.double .longer-edge text { fill: var(--point); font-size: 9px; font-weight: 700 }
.joining-twine { stroke: var(--bar); stroke-width: 2 }
.joining-knots { stroke: var(--bar); stroke-width: 7 }
