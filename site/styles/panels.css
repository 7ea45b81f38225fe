/* The Panels screen. */
@media (width > 56rem) {
  .panel-bench { grid-template-rows: auto 1fr }
  .preview { grid-row: span 2 }
}

.edge-fields { display: grid; gap: 0.4rem }
.cut-and-lean { display: grid; grid-template-columns: 1fr 6.8rem; gap: 0.6rem; align-items: start }
.cut-and-lean select { line-height: inherit; margin-top: calc(1lh + 0.3rem) }
.usual-cuts { display: flex; gap: 0.25rem }
.usual-cuts button { flex: 1; padding-inline: 0; font-size: 0.78rem }
.usual-cuts [aria-pressed="true"] { background: var(--primary); color: var(--primary-foreground) }

.suggestion { display: grid; gap: 0.4rem }
.suggestion p { display: grid; grid-template-columns: 2.6rem 1fr auto; gap: 0.5rem; align-items: baseline }
.suggestion strong { font-size: 1.05rem }
.refusal { padding-left: 0.7rem; border-left: 3px solid; color: var(--problem) }

.cutting-guides { display: grid; grid-template-columns: repeat(auto-fit, minmax(min(100%, 23rem), 1fr)) }
.cutting-guide {
  display: grid;
  grid-template-columns: 1fr 1fr;
  gap: 1rem;
  align-items: center;
  padding: 1rem;
  border-top: 1px solid var(--sea-line);
}
.cutting-guide > div { display: grid; gap: 0.3rem; min-width: 0 }

/* Half of a small phone is too narrow for the buttons, so they go below the close-up. */
@media (width < 25rem) {
  .cutting-guide { row-gap: 0.3rem }
  .cutting-guide > div { display: contents }
  .cutting-guide .close-up { grid-row: span 3 }
  .cutting-guide .stepper { grid-column: 1 / -1 }
}
