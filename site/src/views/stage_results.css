.stages { display: grid; grid-template-columns: repeat(auto-fit, minmax(8.5rem, 1fr)); gap: 0.75rem; margin: 0; font-size: 0.875rem }
.stages > div { padding-top: 0.35rem; border-top: 2px solid color-mix(in srgb, var(--stage) 60%, transparent) }
dt { color: var(--muted-foreground); font-size: 0.7rem; letter-spacing: 0.08em; text-transform: uppercase }
dd { margin: 0 }
.how { color: var(--muted-foreground); font-size: 0.75rem }
.waiting { color: var(--muted-foreground); font-style: italic }
.how button { margin-inline-start: 0.4em; font-size: inherit }
