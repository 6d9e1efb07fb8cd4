.actions, .quote { max-width: 54rem; margin-inline: auto; }
.actions { display: flex; flex-wrap: wrap; justify-content: end; gap: 0.5rem; margin-bottom: 0.75rem; }

.quote {
  --background: var(--card);
  margin-top: 0;
  padding: clamp(1rem, 4vw, 2.5rem);
  border-top: 0.5rem solid var(--tape);
  border-radius: 0.3rem;
  background: var(--card);
  box-shadow: 0 2px 14px #0002;
}

header { display: flex; flex-wrap: wrap; align-items: end; justify-content: space-between; gap: 0.5rem 2rem; overflow-wrap: anywhere; }
header p, header h2 { margin: 0.15rem 0; }
.range { color: var(--primary-text); font: 700 2.2rem var(--font-heading); }

.facts { display: grid; grid-template-columns: repeat(auto-fit, minmax(13rem, 1fr)); gap: 0.75rem; margin: 1.5rem 0; overflow-wrap: anywhere; }
.facts:has(> :nth-child(4)) { grid-template-columns: repeat(auto-fit, minmax(max(13rem, 40%), 1fr)); }
.facts > div { display: block; }
dd { margin: 0.1rem 0 0; }

.terms { margin-top: 0.75rem; font-size: 0.8rem; overflow-wrap: anywhere; }

@media print {
  .actions { display: none; }
  .quote { max-width: none; padding: 1rem 0 0; box-shadow: none; }
}
