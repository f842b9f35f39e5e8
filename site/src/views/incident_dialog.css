.incident-dialog { width: 46rem; }
h2, b { overflow-wrap: anywhere; }
input:not([type="checkbox"]) { width: 100%; min-width: 0; }

.fault-form {
  display: grid;
  grid-template-columns: minmax(0, 1fr) 4.5rem 6.5rem 6.5rem 14rem;
  align-items: center;
  gap: 0.35rem 0.75rem;
  padding-block: 0.4rem;
  border-bottom: 1px solid var(--border);
}
.titles { align-items: end; line-height: 1.2; }
.gateway-title { grid-column: span 2; }
.phone-title { display: none; }

/* Each type keeps its column, whichever a gateway supports. */
.types-out { display: grid; grid-template-columns: repeat(3, minmax(0, 1fr)); align-items: center; }
.out-bank { grid-column: -3; }
.out-wallet { grid-column: -2; }

/* On a phone, each gateway has three lines with titles of their own. */
@media (max-width: 46rem) {
  .titles { display: none; }
  .phone-title { display: block; }
  .fault-form { grid-template-columns: repeat(2, minmax(0, 1fr)); align-items: end; padding-block: 0.6rem; }
  .is-down { justify-self: start; }
  .types-out { grid-column: 1 / -1; grid-template-columns: repeat(4, minmax(0, 1fr)); }
}
