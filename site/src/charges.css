.charges :global(tbody tr:not(:has(~ tr td:nth-child(2)))) { --row-background: var(--paper); font-weight: 700; }

/* A row's shading reaches past the table's sides, and on paper there's no margin to take that. */
@media print {
  .charges { margin-inline: 0; padding-inline: 0; }
  .charges :global(table) { overflow-x: clip; }
}
