.walkthrough { display: grid; grid-template-columns: minmax(0, 1fr); gap: 1.5rem; align-items: start; }
.stack { --gap: 0.75rem; }
.catalog { outline: none; }
.customer { width: 100%; max-width: none; }
hgroup { flex: 1; min-width: 0; overflow-wrap: anywhere; }

@media (min-width: 45rem) {
  .walkthrough { grid-template-columns: repeat(2, minmax(0, 1fr)); grid-template-rows: auto 1fr; }
  .catalog { grid-row: span 2; }
}

@media (min-width: 72rem) {
  .walkthrough { grid-template-columns: minmax(0, 1fr) minmax(0, 1.15fr) minmax(0, 1fr); }
}
