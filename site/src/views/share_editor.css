.editor { display: flex; flex-direction: column; gap: 0.8rem; }

.method { display: grid; gap: 5px; }
h3 { display: flex; align-items: center; gap: 0.45rem; }
h3::before { content: ""; width: 0.7rem; height: 0.7rem; border-radius: 3px; background: var(--tone); }
h3 small { color: var(--muted-foreground); font-weight: 400; }

.share { display: grid; grid-template-columns: 5.5rem minmax(0, 1fr) 2.75rem auto auto; align-items: center; gap: 0.35rem; }
.share > span { line-height: 1.1; overflow-wrap: anywhere; }
.share.unused > span, .share button { color: var(--muted-foreground); }
.share button[aria-pressed="true"] { background: var(--primary); color: var(--primary-foreground); }

.percent { width: 100%; min-width: 0; height: 1.7rem; min-height: 0; padding: 0 0.35rem; text-align: end; font-variant-numeric: tabular-nums; }

.slider {
  width: 100%;
  height: 1.7rem;
  min-height: 0;
  margin: 0;
  appearance: none;
  background: linear-gradient(to right, var(--tone) calc(8px + (100% - 16px) * var(--percent) / 100), var(--accent) 0) center / 100% 5px no-repeat;
}
.slider::-webkit-slider-thumb { width: 16px; height: 16px; appearance: none; box-shadow: none; border: 3px solid var(--tone); border-radius: 50%; background: var(--card); }
.slider::-moz-range-thumb { width: 10px; height: 10px; border: 3px solid var(--tone); border-radius: 50%; background: var(--card); }
.slider:disabled { opacity: 0.45; }
