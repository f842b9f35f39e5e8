.bar { display: flex; flex-wrap: wrap; align-items: center; justify-content: space-between; gap: 0.75rem 2rem; margin-bottom: -0.5rem; }
.bar :global([role="tablist"]) { flex: 1 1 auto; min-width: 0; margin: 0; }

.surge { display: flex; flex-wrap: wrap; align-items: center; gap: 0 0.75rem; }
.surge input { flex: 1; width: 10rem; }
.surge output { min-width: 17rem; color: var(--muted-foreground); font-variant-numeric: tabular-nums; }
.surge b { color: var(--foreground); }

.bench { display: grid; grid-template-columns: minmax(0, 1fr); gap: 1.25rem; margin: 0; padding: 0; }
