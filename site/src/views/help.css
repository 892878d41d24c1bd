.briefing { padding: 9px 11px; border-left: 3px solid var(--yellow); border-radius: 6px; background: var(--raised); font-size: 0.88rem; line-height: 1.4; }

.help { width: min(38rem, 94vw); max-width: none; background: var(--panel); }
.help[open] { display: grid; gap: 14px; }
.help > * { margin: 0; }
.help h2 { outline: none; }
