.diagram {
  display: grid;
  grid-template-columns: 6rem minmax(2rem, 1fr) minmax(0, 22rem) minmax(2rem, 0.8fr) 7.25rem;
  grid-template-rows: var(--height);
}

.nodes { position: relative; display: block; margin: 0; }

.node {
  position: absolute;
  inset: var(--top) 0 auto;
  display: flex;
  flex-direction: column;
  justify-content: center;
  height: max(var(--thickness), 2px);
  border: 0 solid var(--tone);
  line-height: 1.25;
  white-space: nowrap;
}
.sources .node { padding-right: 0.6rem; border-right-width: 7px; text-align: right; }
.fates .node { padding-left: 0.6rem; border-left-width: 7px; }
.node dt { margin: 0; color: var(--foreground); font-weight: 400; }
.node dd { margin: 0; font-size: 1.05rem; font-weight: 700; font-variant-numeric: tabular-nums; }
.fates dd { font-size: 1.25rem; }

.ribbons { width: 100%; height: 100%; }
.outflow { scale: -1 1; }
path { fill: var(--tone); opacity: 0.45; }

/* The outline keeps even a trickle in sight. */
path.flowing { stroke: var(--tone); stroke-width: 0.6; vector-effect: non-scaling-stroke; }

.loads { display: grid; grid-auto-rows: minmax(0, 1fr); gap: 0; margin: 0; padding: 0; list-style: none; }

.loads li {
  display: grid;
  grid-template-columns: minmax(0, auto) auto 1fr;
  align-content: center;
  align-items: center;
  gap: 0.3rem 0.5rem;
  margin: 3px 0;
  padding: 0 0.7rem;
  border: 1px solid color-mix(in srgb, var(--input) 55%, transparent);
  border-radius: 6px;
  white-space: nowrap;
}
.loads b { max-height: 2.2em; overflow: hidden; line-height: 1.1; white-space: normal; }
.amount, .nowhere span { grid-column: 3; justify-self: end; font-variant-numeric: tabular-nums; }
.amount { color: var(--muted-foreground); }
.fault { grid-column: 1 / -1; margin-block: -0.15rem; color: var(--destructive); font-size: 0.75rem; font-weight: 600; line-height: 1.15; white-space: normal; }
.fault::first-letter { text-transform: uppercase; }

.loads .swamped { border-color: var(--warning-mark); }
.loads .down, .loads .nowhere { border-style: dashed; color: var(--muted-foreground); }
.loads .down { border-color: var(--destructive); background: var(--muted); }
.down b { text-decoration: line-through; }
.loads .used { border: 1px solid var(--destructive); background: var(--destructive-soft); color: var(--destructive); }

.gauge-line { display: flex; grid-column: 1 / -1; align-items: center; gap: 0.5rem; }
.last-resort { margin-block: -2px; padding: 0 0.45rem; border-radius: 4px; background: var(--primary); color: var(--primary-foreground); font-size: 0.75rem; font-weight: 600; line-height: 16px; print-color-adjust: exact; }
.gauge { display: flex; flex: 1; height: 12px; overflow: hidden; border-radius: 3px; background: var(--accent); }
i { background-color: var(--tone, var(--muted-foreground)); print-color-adjust: exact; }
.spilled { background-image: repeating-linear-gradient(135deg, transparent 0 3px, rgb(255 255 255 / 60%) 3px 5px); }

.caption { display: flex; flex-wrap: wrap; justify-content: space-between; gap: 0.25rem 1rem; margin-top: -0.4rem; }
.caption p { margin: 0; color: var(--muted-foreground); }
.caption b { color: var(--foreground); }
.legend { display: flex; align-items: center; gap: 0.4rem; }
.legend i { width: 1.25rem; height: 12px; border-radius: 3px; }
.legend .spilled { margin-inline-start: 0.6rem; }

@media (prefers-reduced-motion: no-preference) {
  path { transition: d 0.3s; }
  .node { transition: top 0.3s, height 0.3s; }
  .gauge i { transition: width 0.3s; }
}

/* A phone has no room for ribbons, so it reads from top to bottom. */
@media (max-width: 44rem) {
  .diagram { grid-template: none / minmax(0, 1fr); gap: 0.75rem; }
  .ribbons { display: none; }
  .nodes { display: grid; grid-template-columns: repeat(3, minmax(0, 1fr)); gap: 0.5rem; }
  .diagram .nodes .node { position: static; height: auto; padding: 0.3rem 0 0; border-width: 4px 0 0; text-align: left; }
  .loads li { padding-block: 0.5rem; }
}
