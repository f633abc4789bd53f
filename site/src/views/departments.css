.department { display: grid; grid-template-columns: 1fr 1fr; gap: 0.3rem 0.5rem }
h3 { grid-column: 1 / -1; display: flex; gap: 0.5rem; justify-content: space-between; align-items: center; font: 600 0.875rem var(--font-sans); overflow-wrap: anywhere }
select { width: 100%; min-width: 0 }
.unset { color: var(--muted-foreground) }
