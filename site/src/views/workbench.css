.bar { display: flex; flex-wrap: wrap; align-items: center; justify-content: space-between; gap: 0.75rem 2rem; margin-bottom: -0.5rem; }
.bar :global([role="tablist"]) { flex: 1 1 auto; flex-wrap: wrap; row-gap: 0; min-width: 0; margin: 0; }
.bar :global([role="tab"]) { max-width: calc(100% - 5px); white-space: normal; overflow-wrap: anywhere; }

/* The dot takes no room, so the tabs don't move under the pointer when it appears. */
.tab-label { position: relative; padding-inline: 0.25rem; font-size: 0.95rem; font-weight: 600; }
.unsaved { position: absolute; top: 0; right: -5px; width: 7px; height: 7px; border-radius: 50%; background: var(--ring); }

.surge { display: flex; flex-wrap: wrap; align-items: center; gap: 0 0.75rem; }
.slider { flex: 1 0 10rem; width: 10rem; }
.surge output { min-width: 17rem; color: var(--muted-foreground); font-variant-numeric: tabular-nums; }
.surge b { color: var(--foreground); }
