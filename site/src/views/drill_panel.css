.health-clear { --ink: var(--success); --mark: var(--success-mark); --soft: var(--success-soft); }
.health-swamped { --ink: var(--warning); --mark: var(--warning-mark); --soft: var(--warning-soft); }
.health-losing { --ink: var(--destructive); --mark: var(--destructive); --soft: var(--destructive-soft); }

/* When the table scrolls up to here, the tabs above stay in sight. */
#drill { scroll-margin-top: 4.5rem; }

.verdict { display: flex; align-items: center; gap: 0.5rem; overflow-wrap: anywhere; }
.verdict :global(svg) { flex: none; width: 1.4rem; height: 1.4rem; color: var(--mark); }

.scenarios { display: grid; grid-template-columns: repeat(auto-fit, minmax(8.5rem, 1fr)); gap: 0.5rem; }

.scenario {
  display: grid;
  gap: 0;
  justify-content: start;
  justify-items: start;
  align-content: start;
  padding: 0.45rem 0.7rem;
  border: 1px solid var(--border);
  border-radius: 8px;
  text-align: start;
  overflow-wrap: anywhere;
}
.scenario small { color: var(--ink); font-weight: 600; }
.scenario.uncounted { border-style: dashed; border-color: var(--input); }
.scenario:hover { background: var(--soft); }
.scenario[aria-pressed="true"] { border-color: var(--mark); background: var(--soft); box-shadow: 0 0 0 1px var(--mark); }

.story { display: grid; gap: 0.4rem; padding-top: 0.9rem; border-top: 1px solid var(--border); overflow-wrap: anywhere; }
.story ol { display: grid; gap: 0.2rem; margin: 0; padding-inline-start: 1.4rem; }
.story li { margin: 0; }
.story li::marker { color: var(--primary-text); font-weight: 700; }

.advice { margin: 0; padding: 0.35rem 0.7rem; border-radius: 6px; background: var(--destructive-soft); }
.advice b { color: var(--destructive); }
