.totals { position: sticky; bottom: 0; z-index: 5; background: #143c39; color: white; }

/* It lies over the page, so that nothing shifts under a finger when it comes or goes. */
.unsaved { position: absolute; inset: auto 0 100%; margin: 0; padding: 0.35rem var(--gutter); background: #a3261b; font-size: 0.85rem; line-height: 1.3; text-align: center; }

dl {
  display: flex;
  align-items: center;
  gap: 0 clamp(0.7rem, 3.5vw, 3rem);
  max-width: var(--page-width);
  min-height: var(--totals-height);
  margin: 0 auto;
  padding: 0.55rem var(--gutter);
}
dl > div { display: block; white-space: nowrap; }
dt { color: #b5d3cf; font-size: 0.75rem; }
dd { margin: 0; font-size: clamp(0.8rem, 3.4vw, 1.15rem); font-weight: 600; font-variant-numeric: tabular-nums; }

.price { margin-inline-start: auto; text-align: end; }
.price dd { color: var(--tape); }

@media (max-width: 45rem) {
  dl > .team { display: none; }
}

@media print {
  .totals { display: none; }
}
