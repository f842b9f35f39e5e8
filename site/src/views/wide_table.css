/* The box reaches into the margins by --bleed, which leaves room for its headers' buttons. */
.wide-table { --bleed: 0.625rem; margin-inline: calc(-1 * var(--bleed)); }
.wide-table :global(.pin-first) { isolation: isolate; margin-inline: 0; padding-inline: 0; scroll-padding-left: var(--first-width); }
.wide-table :global(tr > :first-child) { padding-left: var(--bleed); }
.wide-table :global(tr > :last-child) { padding-right: var(--bleed); }

/* The signs stay in view down a tall table, and a cell that takes the focus stays clear of them. */
.more-columns { position: sticky; top: 0; z-index: 1; display: flex; padding: 0.4rem var(--bleed); background: var(--card); outline: none; }
.more-columns button { color: var(--primary-text); font-weight: 600; }
.right { margin-left: auto; }
.wide-table :global(td button) { scroll-margin-top: 3rem; }

/* A narrower window has no room to pin the last two columns as well as the first. */
@media (min-width: 60rem) {
  .wide-table :global(.pin-first) { scroll-padding-right: calc(var(--next-to-last-width) + var(--last-width)); }
  .wide-table :global(tr > :nth-last-child(-n + 2)) { position: sticky; right: 0; background: var(--row-background, var(--background)); }
  .wide-table :global(tr > :nth-last-child(2)) { right: var(--last-width); }
  .more-right :global(td:nth-last-child(2)) { box-shadow: inset 1px 0 var(--border), -8px 0 8px -6px rgb(0 0 0 / 25%); }
}
