.no-incidents { margin: 0; padding: 0.9rem 1rem; border: 1px dashed var(--input); border-radius: 8px; }
.incident-name, .faults { white-space: normal; overflow-wrap: anywhere; }
.must-survive { display: flex; align-items: center; gap: 0.5rem; min-width: 7.5rem; }
.row-buttons { display: flex; justify-content: end; }
