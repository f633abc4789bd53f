.request { display: grid; grid-template-columns: minmax(0, 1fr); gap: 0.75rem; margin: 0; padding: 0.85rem 1rem }
.request[data-status="to_choose"] { border-color: var(--question) }
.request[data-status="unclear"] { border-color: color-mix(in srgb, var(--trouble) 55%, transparent) }

header { display: flex; gap: 0.25rem 0.6rem; align-items: baseline; margin: 0 }
.request-number { color: var(--muted-foreground); font-size: 0.8rem }
.badge { flex: none }
.tools { display: flex; flex: none; align-self: start; margin-inline: auto -0.4rem }

.editor { display: flex; flex-flow: row wrap; gap: 0.5rem; max-width: none }
.editor input { flex: 1 1 16rem }

.line { flex: 1; min-width: 0; margin: 0; line-height: 1.7; overflow-wrap: anywhere }
.named:first-child { font-weight: 650 }
.stray { --stage: var(--trouble); text-decoration: underline wavy var(--trouble) }

.marked {
  display: inline-block;
  padding: 0 0.2em;
  border-radius: 0.25em;
  background: color-mix(in srgb, var(--stage) 18%, transparent);
  line-height: 1.45;
}

.problem, .chosen, .canceled { margin: 0; font-size: 0.875rem; overflow-wrap: anywhere }
.problem strong { color: var(--trouble) }

@media (max-width: 40rem) {
  header { flex-wrap: wrap }
  .line { flex-basis: 100%; order: 1 }
}
