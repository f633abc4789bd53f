.clashes { display: grid; grid-template-columns: repeat(auto-fit, minmax(min(26rem, 100%), 1fr)); gap: 0.75rem; align-items: start; margin: 0; padding: 0; list-style: none; outline: none }
.clash { margin: 0; border-color: color-mix(in srgb, var(--trouble) 55%, transparent) }
h2, h3 { display: flex; flex-wrap: wrap; gap: 0.25rem 0.75rem; align-items: center }
.clash h2 { font: 600 0.95rem var(--font-sans) }

.side { display: grid; grid-template-columns: minmax(0, 1fr) auto; gap: 0.1rem 0.75rem; align-items: center }
.side p { grid-column: 1; margin: 0; overflow-wrap: anywhere }
.side-buttons { display: flex; grid-area: 1 / 2 / 3; gap: 0.4rem }
.bar { grid-column: 1 / -1; margin-top: 0.2rem }

.opener { justify-self: start }
.clash-day { display: grid; gap: 0.5rem; padding-top: 0.6rem; border-top: 1px solid var(--border); font-size: 0.875rem }
.clash-day h3 { margin: 0; font: 600 1em var(--font-sans) }

@media (max-width: 40rem) {
  .side-buttons { grid-area: auto / 1 / auto / -1 }
}
