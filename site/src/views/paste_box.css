.paste { max-width: none; gap: 0.75rem; padding: 1rem }
textarea { min-height: 4.5rem; max-height: 40vh }
.paste-footer { display: flex; flex-wrap: wrap; gap: 0.5rem 1rem; align-items: start; justify-content: space-between }
.wordings { flex: 1 1 9rem; border: 0; padding: 0; font-size: 0.875rem }
.wordings[open] { flex-basis: 20rem }
summary { width: fit-content; padding-block: 0.4rem; color: var(--primary-text) }
dl { display: grid; grid-template-columns: 6rem 1fr; gap: 0.5rem; margin-block: 0.5rem }
dd { display: flex; flex-wrap: wrap; gap: 0.3rem; align-items: start; margin: 0 }
dt, p { color: var(--muted-foreground) }
