.group { margin-top: 1.5rem; }
.group h3 {
  margin: 0 0 0.35rem;
  color: var(--muted-foreground);
  font: 600 0.75rem var(--font-sans);
  letter-spacing: 0.08em;
  text-transform: uppercase;
}
.group ul { margin: 0 -0.5rem; padding: 0; list-style: none; }
.group li { margin: 0; }

.entry { display: flex; align-items: start; justify-content: start; gap: 0.7rem; width: 100%; padding: 0.45rem 0.5rem; border-radius: var(--radius); text-align: start; }
.entry:hover { background: color-mix(in srgb, var(--primary) 14%, transparent); }
.words { display: grid; gap: 0.1rem; min-width: 0; font-size: 0.925rem; line-height: 1.35; overflow-wrap: anywhere; }
.words :global(small), .words del { color: var(--muted-foreground); }
.words :global(b) { font-weight: 600; }
.how { display: block; font-style: italic; }
.words del b { font-weight: inherit; }

.dead-mark { width: fit-content; }

.bond::before { content: ""; display: inline-block; width: 0.55rem; height: 0.55rem; margin-inline-end: 0.35rem; border-radius: 50%; background: var(--bond); }
