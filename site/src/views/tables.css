.sheet { --row-background: var(--panel); margin: 0; border: 0; border-radius: var(--radius); background: var(--panel); }
.sheet :global(td), .sheet :global(th) { height: 36px; padding: 0 14px; }
.name { display: flex; gap: 8px; align-items: center; font-weight: 600; }

@media (max-width: 600px) {
  .sheet :global(td), .sheet :global(th) { padding: 0 6px; font-size: 0.82rem; }
}
