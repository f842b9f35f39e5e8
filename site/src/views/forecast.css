.demand { display: grid; grid-template-columns: 3.5rem repeat(2, minmax(0, 1fr)); align-items: center; gap: 0.5rem; }
.demand small, .demand input { width: 100%; min-width: 0; text-align: end; }
.sums b, .demand input { font-variant-numeric: tabular-nums; }
