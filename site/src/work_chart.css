.work { display: grid; grid-template-columns: auto 1fr auto; align-items: center; gap: 0.75rem; margin: 0; padding: 0; }
li { display: contents; }
b { text-align: end; white-space: nowrap; font-variant-numeric: tabular-nums; }
