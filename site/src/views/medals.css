.targets { display: grid; grid-template-columns: repeat(4, 1fr); gap: 0; margin: 0; text-align: center; }
.targets div { display: block; }
.targets dt { display: flex; gap: 4px; align-items: center; justify-content: center; color: var(--muted-foreground); font-size: 0.8rem; }
.targets dd { margin: 0; font-weight: 600; }

.verdict { padding: 10px; border-radius: 8px; background: var(--raised); font-size: 0.9rem; text-align: center; }
.verdict h2 { display: flex; gap: 6px; align-items: center; justify-content: center; }

.tips { display: grid; gap: 6px; margin: 0; padding: 0; font-size: 0.85rem; line-height: 1.35; list-style: none; }
.tips li { margin: 0; padding-left: 9px; border-left: 2px solid var(--yellow); }
