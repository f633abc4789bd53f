.close { position: absolute; inset: 1rem 1rem auto auto }
.close + p { padding-inline-end: 2rem }
.segmented { flex-wrap: wrap }

h2 { margin-top: 0; padding-inline-end: 2rem; overflow-wrap: anywhere }
h3 { margin: 0 0 0.4rem; font: 600 0.875rem var(--font-sans); text-wrap: wrap }
section { margin-top: 1rem }
.hint { margin-block: 0.5rem 0 }

.slots { display: grid; grid-template-columns: repeat(auto-fill, minmax(8.75rem, 1fr)); gap: 0.35rem }
.slot { display: grid; gap: 0; height: auto; padding: 0.3rem 0.25rem; font-size: 0.8rem; line-height: 1.3 }
