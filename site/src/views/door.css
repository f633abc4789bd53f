@media screen {
  .door { display: grid; grid-template-columns: minmax(0, 1fr); gap: 1rem; max-width: 56rem; margin-inline: auto }
}
