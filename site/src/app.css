.page { display: flex; flex-direction: column; min-height: 100dvh; background: var(--paper); }

.top, main { width: 100%; max-width: var(--page-width); margin: 0 auto; padding: 0.75rem var(--gutter); }
.top { display: flex; flex-wrap: wrap; align-items: center; justify-content: space-between; gap: 0.5rem; }
main { flex: 1; padding-bottom: 2rem; }

h1 { display: flex; align-items: center; gap: 0.5rem; color: var(--primary-text); font-size: 1.4rem; }

@media print {
  .page { display: block; min-height: 0; background: none; }
  .top { display: none; }
  main { padding: 0; }
}
