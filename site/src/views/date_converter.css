.fields { display: grid; grid-template-columns: 1.5fr 0.9fr 1.1fr 1.9fr; gap: 0.5rem }
.fields label, .fields input, .fields select { width: 100%; min-width: 0; margin: 0 }

.month-name { display: flex; align-items: center; justify-content: space-between }
.month-name h3 { margin: 0; font: 700 1.35rem var(--font-heading) }

.month { display: grid; grid-template-columns: repeat(7, minmax(0, 1fr)); gap: 3px }
.weekday { color: var(--muted-foreground); font-size: 0.75rem; text-align: center }

.cell { position: relative; display: grid; gap: 0; justify-content: center; padding: 0.45rem 0; border-radius: 6px; background: var(--paper); text-align: center }
.cell strong { font-size: 1.2rem }
.cell small { font-size: clamp(0.6rem, 2.5vw, 0.75rem); white-space: nowrap }
.cell:hover { box-shadow: inset 0 0 0 1px var(--primary-text) }
.cell[aria-pressed="true"] { box-shadow: inset 0 0 0 2px var(--primary-text) }
.booked::after { content: ""; position: absolute; top: 5px; right: 5px; width: 6px; height: 6px; border-radius: 50%; background: var(--primary-text) }

@media (max-width: 34rem) {
  .fields { grid-template-columns: 1.5fr 0.9fr 1.1fr }
  .fields label:last-child { grid-column: 1 / -1 }
}
