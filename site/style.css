@import "stet/look";

@palette { color: #4a3fc4 }

:root {
  --card-payments: light-dark(#5566e8, #8593ff);
  --bank-payments: light-dark(#0b9bbd, #3cc2e0);
  --wallet-payments: light-dark(#bb52c8, #dc86e6);
  --marigold: #ffb930;
  --gutter: max(clamp(0.75rem, 2vw, 1.5rem), (100vw - 94rem) / 2);
}

html, body { background: light-dark(#f4f3f9, #111016); }

/* Whatever stands for a payment type, or for a payment's fate, is drawn in --tone. */
.tone-card { --tone: var(--card-payments); }
.tone-bank { --tone: var(--bank-payments); }
.tone-wallet { --tone: var(--wallet-payments); }
.tone-completed { --tone: var(--success-mark); }
.tone-failed { --tone: var(--warning-mark); }
.tone-turned_away { --tone: light-dark(#dc3a3a, #ff7a70); }

.masthead {
  display: flex;
  align-items: center;
  gap: 0.75rem;
  padding: 0.75rem var(--gutter);
  border-bottom: 3px solid var(--marigold);
  background: #211a56;
  color: white;
}
.masthead > svg { flex: none; width: 1.6rem; height: 1.6rem; color: var(--marigold); rotate: 90deg; }
.masthead hgroup { display: flex; flex: 1; flex-flow: row wrap; align-items: baseline; gap: 0 1rem; }
.masthead h1 { margin: 0; font-size: 1.25rem; }
.masthead p { margin: 0; color: #cbc7ee; }
.masthead nav { display: flex; gap: 1.25rem; margin-inline-end: 0.75rem; }
.masthead a { color: var(--marigold); font-weight: 600; text-decoration: none; }
.masthead a:hover { text-decoration: underline; }
.commands { display: flex; gap: 0.25rem; }
.commands > button { color: white; }
.commands > button:is(:hover, [aria-expanded="true"]) { background: rgb(255 255 255 / 15%); }

@media (max-width: 60rem) {
  .masthead nav { display: none; }
}

main { display: grid; grid-template-columns: minmax(0, 1fr); gap: 1.25rem; padding: 1rem var(--gutter) 3rem; }

.panel {
  display: grid;
  grid-template-columns: minmax(0, 1fr);
  align-content: start;
  gap: 1rem;
  padding: clamp(0.85rem, 2vw, 1.25rem);
  border: 1px solid var(--border);
  border-radius: 12px;
  background: var(--card);
}
.panel > header { display: flex; flex-wrap: wrap; align-items: center; justify-content: space-between; gap: 0.5rem 1rem; }
.panel h2 { margin: 0; font-size: 1.1rem; }
.panel h3 { margin: 0; font-size: 0.95rem; }

dialog.confirm { overflow-wrap: anywhere; }

.footnote { margin: 0; color: var(--muted-foreground); font-size: 0.8rem; }

/* A narrow panel beside a wide one, where there is room. */
.bench { display: grid; grid-template-columns: minmax(0, 1fr); gap: 1.25rem; margin: 0; padding: 0; }

@media (min-width: 68rem) {
  .bench { grid-template-columns: 23rem minmax(0, 1fr); }
}
