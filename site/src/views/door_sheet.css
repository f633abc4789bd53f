.sheet { --date-width: 11rem; color: #1c1a17; font-size: 0.875rem; overflow-wrap: anywhere }
.sheet p, h2 { margin: 0 }

header { display: flex; flex-wrap: wrap; gap: 0.5rem 1rem; align-items: end; justify-content: space-between; padding-bottom: 0.75rem; border-bottom: 3px double #1c1a17 }
h2 { font: 700 2.2rem / 1.15 var(--font-heading) }
h3 { font: 700 1em / 1.45 var(--font-sans) }
.pair, .week { display: grid; align-content: start }
.week { font-weight: 700 }

.ruler, .day { display: grid; grid-template-columns: var(--date-width) minmax(0, 1fr); gap: 0.4rem 0.75rem; padding: 0.55rem 0.5rem 0.55rem 0; border-bottom: 1px solid #d9d3c7; break-inside: avoid }
.ruler { font-size: 0.75rem }
.marks { position: relative; min-height: 3em }
.mark { position: absolute; translate: -50%; font-weight: 700; text-align: center; white-space: nowrap }

.booked { display: grid; gap: 0.3rem; align-content: start; padding-top: 0.3rem }
.session { display: grid; grid-template-columns: 11em 7.5em minmax(0, 1fr); gap: 0 0.25rem }
.moved { display: block; grid-column: 1 / -1; font-size: 0.85em }
.moved-away { padding-inline-start: 0.5rem; border-inline-start: 2px dotted }
.moved-away strong { font-weight: 500 }
.free { font-size: 0.75rem; filter: grayscale(1) }
.own-hours { font-size: 0.85em; font-style: italic }
.closed { font-weight: 700 }
.flag { display: inline-block; padding-inline: 0.35em; border: 1px solid; border-radius: 3px; color: var(--trouble); font-size: 0.8em; white-space: nowrap }

.notes { margin-top: 0.9rem; padding: 0.1rem 0 0.1rem 0.75rem; border-left: 4px solid var(--question) }
.week-clashes { border-color: var(--trouble) }
.notes ul { margin: 0; padding: 0; font-size: 0.9em; list-style: none }
.notes li { margin-top: 0.35rem; break-inside: avoid }
.notes strong { font-weight: 500 }

@media screen {
  .sheet { padding: clamp(1rem, 4vw, 2.5rem); background: white; box-shadow: 0 1px 3px rgb(0 0 0 / 0.15), 0 12px 32px rgb(0 0 0 / 0.08) }
}

@media screen and (max-width: 46rem) {
  .ruler, .day { grid-template-columns: minmax(0, 1fr) }
  .session { grid-template-columns: 11em 1fr }
  .who { grid-column: 1 / -1 }
}

@media print {
  .sheet { --date-width: 10rem; background: white; font-size: 10pt }
}
