.route { display: grid; grid-template-columns: minmax(0, 1fr); gap: 1.25rem; max-width: 66rem; margin-inline: auto; }

input[placeholder], .amount select { width: 100%; max-width: none; }

.amount { display: grid; grid-template-columns: auto minmax(0, 1fr) auto; gap: 0.35rem; touch-action: manipulation; }
.amount > span { display: flex; grid-column: 1 / -1; align-items: center; gap: 0.5rem; height: 1.5rem; }
.amount select { font-weight: 600; text-align: center; }

@media (min-width: 45rem) {
  .route { grid-template-columns: repeat(2, minmax(0, 1fr)); }
}
