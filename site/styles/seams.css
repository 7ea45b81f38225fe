/* The Seams screen. */
.joining-pattern { display: grid; gap: 0.6rem }
.sea .joining-pattern { padding: 1rem 1.25rem }
.sea :is(.doubled, .half-note) { color: var(--sea-muted) }
.lead { font-weight: 600 }
.phrases { display: flex; flex-wrap: wrap; gap: 0.4rem; margin: 0; padding: 0; list-style: none }
.phrases li { margin: 0; padding: 0.3rem 0.75rem; border: 1px solid #80808066; border-radius: 0.5rem }
.sea .phrases { font-size: 1.15rem }
.sea .phrases b { color: var(--point) }
