.day-bar {
  display: block;
  position: relative;
  width: 100%;
  height: 0.6rem;
  border-radius: 2px;
  background: color-mix(in srgb, var(--foreground) 7%, transparent);
  print-color-adjust: exact;
}

.tick, .stretch { position: absolute; inset-block: 0 }
.tick { border-left: 1px solid color-mix(in srgb, var(--foreground) 15%, transparent) }
.stretch { border-radius: 1rem; background: var(--primary-text) }
.clashing { background: color-mix(in srgb, var(--trouble) 55%, transparent) }
