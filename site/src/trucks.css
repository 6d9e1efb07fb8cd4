.trucks { display: grid; grid-template-columns: minmax(0, 1fr); gap: 1.25rem; max-width: 72rem; margin-inline: auto; }

.verdict, .when { display: grid; grid-column: 1 / -1; justify-items: center; gap: 0.25rem; text-align: center; }
.verdict, .empty { overflow-wrap: anywhere; }
.verdict > *, .when > * { margin: 0; }
.verdict h2 { font-size: clamp(1.5rem, 4vw, 2.1rem); }
.verdict .when { margin-block: 0.75rem; }
.segmented { height: auto; }
.segmented button { flex: auto; height: auto; padding: 0.25rem clamp(0.35rem, 1vw, 0.75rem); white-space: normal; overflow-wrap: normal; }
.free { display: flex; flex-wrap: wrap; align-items: center; justify-content: center; gap: 0.25rem 0.75rem; margin-block-end: 1rem; }
.free > * { margin: 0; }
.free button { min-width: 2.75rem; min-height: 2.25rem; }
.pick { display: flex; flex-wrap: wrap; align-items: center; justify-content: center; gap: 0.5rem 1rem; padding-block: 0.4rem; }

h3 { font-family: var(--font-heading); font-size: 1.4rem; }

.crews { display: grid; gap: 0.35rem; }
.crew {
  display: grid;
  grid-template-columns: 4.75rem minmax(0, 1fr) minmax(7rem, auto);
  align-items: center;
  gap: clamp(0.4rem, 1.5vw, 1rem);
  min-height: 3.4rem;
  padding: 0.3rem 0.7rem;
  border: 1px solid var(--border);
  border-radius: var(--radius);
  text-align: start;
}
.crew:enabled:hover { border-color: var(--primary-text); }
.crew:disabled { min-height: 2.6rem; border-style: dashed; color: var(--muted-foreground); opacity: 1; }
.crew[aria-pressed="true"] {
  background: color-mix(in srgb, var(--primary) 9%, var(--card));
  box-shadow: 0 0 0 2px var(--primary-text);
}

.who, .hours, .cost { display: grid; gap: 0.1rem; }
.people { display: flex; color: var(--muted-foreground); }
.people :global(svg) { width: 0.75rem; height: 0.75rem; }
.maybe { opacity: 0.35; }
.cost { justify-items: end; white-space: nowrap; font-variant-numeric: tabular-nums; }
.refusal { grid-column: span 2; }

@media (min-width: 55rem) {
  .trucks { grid-template-columns: repeat(2, minmax(0, 1fr)); }
}
