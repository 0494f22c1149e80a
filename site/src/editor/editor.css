.editor { padding: 0 1.25rem 3rem; overflow-y: auto; background: var(--paper); }
.sheet { display: grid; grid-template-columns: minmax(0, 1fr); gap: 0.25rem; max-width: 68rem; margin-inline: auto; }
.sheet :global([role="tabpanel"]) { padding-top: 0.75rem; }
.sheet :global(tr) { --row-background: var(--paper); }
.sheet :global(tbody tr:hover) { --row-background: color-mix(in srgb, var(--primary) 12%, var(--paper)); }
.sheet :global(thead th) { background: var(--paper); }

/* The last change and its Undo stay in view, however far down the table it was made. */
.sheet > header {
  position: sticky;
  top: 0;
  z-index: 5;
  display: flex;
  align-items: center;
  gap: 0.25rem;
  margin-inline: -1rem;
  padding: 1rem 1rem 0.5rem;
  background: var(--paper);
}
.sheet hgroup { flex: 1; margin: 0; }
.sheet hgroup h2 { margin: 0; font-size: 1.75rem; }
.sheet hgroup p { margin: 0; color: var(--muted-foreground); overflow-wrap: anywhere; }

@media (max-width: 600px) {
  .editor { padding-inline: 1rem; overflow: visible; }
  .sheet hgroup h2 { font-size: 1.35rem; }
  .sheet :global([role="tablist"]) { display: grid; grid-template-columns: repeat(3, 1fr); gap: 0; }
  .sheet :global([role="tab"]) { margin: 0; padding-inline: 0; justify-content: center; font-size: 0.875rem; }
}
