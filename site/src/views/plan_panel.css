.stretch-tabs { gap: 3px; border: 0; box-shadow: none; }

.stretch-tabs :global([role="tab"]) {
  justify-content: center;
  width: 28px;
  min-height: 30px;
  padding: 0;
  border: 0;
  border-radius: 6px;
  background: var(--raised);
  font-weight: 600;
}

.stretch-tabs :global([aria-selected="true"]) { background: var(--yellow); color: var(--ink); }

.tactics { display: grid; gap: 8px; padding: 0; }

/* It has room for two lines, so that the controls stay put from one stretch to the next. */
.last-ride { min-height: 2lh; color: var(--muted-foreground); font-size: 0.82rem; line-height: 1.3; }
.last-ride strong { color: var(--chalk); }

.formations { display: grid; grid-template-columns: repeat(5, 1fr); gap: 4px; }

.formations button {
  display: grid;
  gap: 3px;
  justify-items: center;
  padding: 7px 2px 5px;
  border-radius: 7px;
  background: var(--raised);
  font-size: 0.78rem;
  line-height: 1.15;
  text-align: center;
  /* This puts each word on a line of its own. */
  word-spacing: 100px;
}

.formations svg { width: 48px; height: 21px; fill: currentColor; }

.together { display: grid; grid-template-columns: repeat(4, 1fr); gap: 4px; }
.together button { justify-content: center; min-height: 28px; border-radius: 7px; background: var(--raised); font-size: 0.85rem; text-align: center; }

.formations button[aria-pressed="true"], .together button[aria-pressed="true"] { box-shadow: inset 0 0 0 2px var(--yellow); color: var(--yellow); }

.effort { display: grid; grid-template-columns: 1fr 3.4rem; gap: 8px; align-items: center; }
.reading { font-weight: 600; font-variant-numeric: tabular-nums; text-align: right; }

.order { gap: 0; }
.order :global(li) { gap: 2px; padding: 1px 0; border: 0; background: var(--panel); }

.turn { display: grid; flex: 1; grid-template-columns: auto 6.6rem minmax(0, 1fr) 3.4rem; gap: 8px; align-items: center; line-height: 1.2; }
.turn small { display: block; color: var(--muted-foreground); font-size: 0.78rem; }

/* A short window still shows how to begin. */
#start { position: sticky; bottom: 8px; z-index: 1; }
