.face { display: grid; grid-template-columns: auto minmax(0, 1fr); align-items: center; gap: 0.6rem 0.85rem; overflow-wrap: anywhere; }
.face :global(.portrait) { font-size: 1.9rem; }
.face :is(h2, h3, p, hgroup) { margin: 0; }
.face h2 { font-size: 1.65rem; line-height: 1.15; }
.face hgroup p { color: var(--muted-foreground); font-size: 0.8rem; }
.about { grid-column: 1 / 3; font: italic 1.05rem/1.4 var(--font-heading); }

.face.alias { margin-top: 1rem; padding: 0.75rem; border-radius: var(--radius); background: color-mix(in srgb, var(--primary) 16%, transparent); }
.face.alias :global(.portrait) { border-color: var(--gold); font-size: 1.25rem; }

.none { padding: 0.25rem 0.5rem; }

.trace { display: flex; align-items: center; gap: 0.6rem; margin-top: 1rem; }
.trace > :global(svg) { flex: none; color: var(--primary-text); }
