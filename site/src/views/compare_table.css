.name { display: block; width: max-content; max-width: min(13rem, 24vw); white-space: normal; overflow-wrap: anywhere; }

/* "(unsaved)" wraps, so that an edit pushes no column out of sight. */
.name.draft { width: auto; min-width: 4.5rem; font-style: italic; font-weight: 500; color: var(--primary-text); }

.result {
  display: grid;
  gap: 0;
  justify-content: end;
  justify-items: end;
  align-content: center;
  width: calc(100% + 0.5rem);
  min-height: 4rem;
  padding: 0.25rem 0.5rem;
  border-radius: var(--radius);
  line-height: 1.3;
  white-space: nowrap;
  font-variant-numeric: tabular-nums;
}
.result:hover { background: var(--accent); }
.result span { color: var(--muted-foreground); }
.result.losing { background: var(--destructive-soft); }
.result small { color: var(--destructive); font-weight: 600; }
.result.uncounted { border: 1px dashed var(--input); background: none; color: var(--muted-foreground); }
.result[aria-current="true"] { box-shadow: inset 0 0 0 2px var(--ring); }

/* An incident's name wraps, so that its whole column fits between those that are pinned. */
.incident { text-align: end; }
.incident div { min-width: 6rem; max-width: 9rem; margin-left: auto; white-space: normal; overflow-wrap: anywhere; }
