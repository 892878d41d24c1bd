.scoreboard { text-align: center; font-variant-numeric: tabular-nums; }
.clock { color: var(--yellow); font: italic 700 3.4rem / 1 var(--font-heading); font-variant-numeric: tabular-nums; }
.situation { color: var(--muted-foreground); font-size: 0.9rem; }

.controls { display: flex; flex-wrap: wrap; gap: 6px; align-items: center; justify-content: space-between; }
.play { min-width: 5.6rem; }

.radio { max-height: 13rem; margin: 0; padding: 0; overflow-y: auto; list-style: none; }
.radio button { display: flex; gap: 8px; align-items: center; width: 100%; padding: 4px; border-radius: 6px; font-size: 0.83rem; text-align: left; white-space: normal; }
.radio button:hover { background: var(--raised); }
.radio small { display: block; flex: none; margin-left: auto; font-size: 0.78rem; color: var(--muted-foreground); }
