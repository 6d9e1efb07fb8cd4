.pairs { display: grid; grid-template-columns: repeat(2, minmax(0, 1fr)); align-items: end; gap: 0.6rem 0.75rem; }
.pairs label { margin: 0; }
.company { grid-column: 1 / -1; }
input { width: 100%; max-width: none; }
