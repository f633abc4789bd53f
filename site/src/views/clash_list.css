.clashes { display: grid; grid-template-columns: repeat(auto-fit, minmax(min(26rem, 100%), 1fr)); gap: 0.75rem; margin: 0; padding: 0; list-style: none; outline: none }
.clash { margin: 0; border-color: color-mix(in srgb, var(--trouble) 55%, transparent) }
h2 { display: flex; flex-wrap: wrap; gap: 0.25rem 0.75rem; align-items: center }
.clash h2 { font: 600 0.95rem var(--font-sans) }

.side { display: grid; grid-template-columns: minmax(0, 1fr) auto; gap: 0.1rem 0.75rem; align-items: center }
.side p { grid-column: 1; margin: 0; overflow-wrap: anywhere }
.side button { grid-area: 1 / 2 / 3 }
.bar { grid-column: 1 / -1; margin-top: 0.2rem }
