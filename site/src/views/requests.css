.desk { display: grid; grid-template-columns: minmax(0, 1fr) 21rem; gap: 1.5rem; align-items: start }
.requests { display: grid; grid-template-columns: minmax(0, 1fr); gap: 0.75rem; margin: 0; padding: 0; list-style: none; outline: none }

@media (max-width: 60rem) {
  .desk { grid-template-columns: minmax(0, 1fr) }
}
