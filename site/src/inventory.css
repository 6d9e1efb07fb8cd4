h3 { margin: 1.75rem 0 0.6rem; font: 700 1.3rem var(--font-heading); break-after: avoid; }
ul, li { margin: 0; padding: 0; list-style: none; }

.cartons { display: flex; flex-wrap: wrap; gap: 0.5rem; }
.cartons li {
  width: 5.25rem;
  padding: 0.9rem 0 0.35rem;
  border: 1.5px solid #3b3129;
  border-radius: 0.2rem;
  background: linear-gradient(#b9854a 0 0) top / 1rem 0.75rem no-repeat, #e6c08c;
  color: #2a221c;
  line-height: 1.15;
  text-align: center;
  print-color-adjust: exact;
}
.cartons b { display: block; font-size: 1.3rem; }

.inventory { columns: 18rem 2; column-gap: 2.5rem; overflow-wrap: anywhere; }
section { margin: 0; padding-bottom: 1.25rem; break-inside: avoid; }
h4 { display: flex; align-items: center; margin: 0 0 0.25rem; padding-bottom: 0.3rem; border-bottom: 1px solid var(--border); }
small { margin-inline-start: auto; font-weight: 400; text-align: end; }
section li { --picture-size: 1.75rem; display: flex; align-items: center; gap: 0.5rem; }
.left-behind { margin: 0.4rem 0 0; color: var(--muted-foreground); font-style: italic; }
