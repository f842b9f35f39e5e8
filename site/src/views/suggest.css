.suggest { display: grid; gap: 0.3rem; margin-top: 0.2rem; padding-top: 0.9rem; border-top: 1px solid var(--border); }
.row { --gap: 0.5rem; margin-top: 0.25rem; }
