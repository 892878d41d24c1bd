.panel.chart { grid-template-columns: 140px minmax(0, 1fr); gap: 4px 0; padding: 10px 14px; }

small { color: var(--muted-foreground); font-size: 0.76rem; }

.length { align-self: center; }

.profile { position: relative; display: flex; height: 98px; }
#profile { position: absolute; bottom: 0; width: 100%; height: 58px; pointer-events: none; }

/* A button has no padding, so that its width is in proportion to its stretch's length. */
.profile button {
  container-type: inline-size;
  display: flex;
  flex-basis: 0;
  flex-direction: column;
  gap: 0;
  align-items: stretch;
  justify-content: start;
  width: 0;
  min-width: 0;
  padding: 0;
  border-radius: 6px 6px 0 0;
  font-size: 0.82rem;
  line-height: 1.3;
  text-align: left;
  white-space: nowrap;
}

.profile button:hover, .profile button[aria-pressed="true"] { background: var(--raised); }
.profile button[aria-pressed="true"] strong { color: var(--yellow); }
.profile strong { margin: 4px 0 0 6px; overflow: hidden; text-overflow: ellipsis; }
.profile small { display: flex; gap: 3px; align-items: center; margin-left: 5px; }
.profile b { position: relative; margin: auto 0 1px; font-size: 0.74rem; text-align: center; text-shadow: 0 0 3px var(--ink), 0 0 3px var(--ink); }

.crowded strong, .crowded small { margin-left: 3px; font-size: 0.7rem; }
.crowded small { gap: 2px; }
.crowded small :global(svg) { width: 13px; }

@container (max-width: 64px) {
  .profile:not(.crowded) span { display: none; }
}

@container (max-width: 57px) {
  .crowded span { display: none; }
}

.gauges { display: grid; grid-auto-rows: 1fr; margin: 0; padding: 0; list-style: none; }
.gauges li { display: flex; gap: 7px; align-items: center; margin: 0; font-size: 0.9rem; line-height: 1.15; }
.gauges small { display: block; font-variant-numeric: tabular-nums; white-space: nowrap; }

#strips { width: 100%; height: 252px; cursor: col-resize; touch-action: pan-y; }

.legend { display: flex; flex-wrap: wrap; grid-column: 1 / -1; gap: 2px 10px; justify-content: end; margin: 2px 0 0; padding: 0; color: var(--muted-foreground); font-size: 0.76rem; list-style: none; }
.legend li { display: flex; gap: 4px; align-items: center; margin: 0; }
.legend li:has(button) { margin-right: auto; }
.legend b { color: var(--chalk); }
.legend i { width: 11px; height: 11px; border-radius: 2px; }
.legend .turn { height: 3px; background: var(--chalk); }

@media (max-width: 600px) {
  .panel.chart { grid-template-columns: 28px minmax(0, 1fr); padding: 8px; }
  .length *, .gauges div, .profile .name { display: none; }
  .legend { justify-content: start; }
}
