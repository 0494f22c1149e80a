.editor { padding: 1.5rem 1.25rem 3rem; overflow-y: auto; background: var(--paper); }
.sheet { display: grid; grid-template-columns: minmax(0, 1fr); gap: 1rem; max-width: 68rem; margin-inline: auto; }
.sheet > header { display: flex; flex-wrap: wrap; align-items: center; gap: 0.25rem; }
.sheet hgroup { flex: 1 1 18rem; margin: 0; }
.sheet hgroup h2 { margin: 0; font-size: 1.75rem; }
.sheet hgroup p { margin: 0; color: var(--muted-foreground); overflow-wrap: anywhere; }
