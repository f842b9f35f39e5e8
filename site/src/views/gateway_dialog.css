.gateway-dialog { width: 32rem; }
.pair { display: grid; grid-template-columns: repeat(2, minmax(0, 1fr)); gap: 0.75rem; }
.terms-grid { display: grid; grid-template-columns: 5rem repeat(3, minmax(0, 1fr)); align-items: center; gap: 0.5rem; }
input:not([type="checkbox"]) { width: 100%; min-width: 0; }
.remove { margin-inline-end: auto; }
.losing-tick { margin: 0; overflow-wrap: anywhere; }
