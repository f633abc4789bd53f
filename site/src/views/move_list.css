.moves { display: grid; gap: 0.3rem; margin: 0; padding: 0; font-size: 0.875rem; list-style: none }
.moves li { margin: 0 }
.move-count { margin: 0; font-size: 0.875rem }
strong { color: var(--trouble); font-weight: 500 }
