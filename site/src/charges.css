.charges :global(tbody tr:not(:has(~ tr td:nth-child(2)))) { --row-background: var(--paper); font-weight: 700; }
