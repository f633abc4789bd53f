.question { padding: 0.75rem; border-radius: var(--radius); background: color-mix(in srgb, var(--question) 13%, transparent) }
.question p { margin: 0 0 0.6rem; font-size: 0.875rem; font-weight: 600 }
.options { display: grid; grid-template-columns: repeat(auto-fill, minmax(min(17rem, 100%), 1fr)); gap: 0.6rem }

.option {
  display: flex;
  flex-wrap: wrap;
  gap: 0.3rem 0.75rem;
  justify-content: space-between;
  height: auto;
  padding: 0.6rem 0.75rem;
  border: 1px solid var(--question);
  background: var(--card);
  box-shadow: 0 1px 2px rgb(0 0 0 / 0.1);
  text-align: start;
  white-space: normal;
}

.option:hover { border-color: var(--primary-text) }
.option small { flex-basis: 100%; color: var(--muted-foreground) }
