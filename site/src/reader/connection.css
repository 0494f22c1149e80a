.connection h2 { margin: 0; font-size: 1.5rem; line-height: 1.2; overflow-wrap: anywhere; }
.verdict { margin: 0.4rem 0 0; font: italic 1.05rem var(--font-heading); }
.stop :global(.entry) { align-items: center; }

.hop {
  margin: 0 0 0 1.5rem;
  padding: 0.7rem 0 0.7rem 1.7rem;
  border-inline-start: 3px solid var(--bond);
  color: var(--muted-foreground);
  font-size: 0.875rem;
  overflow-wrap: anywhere;
}
.hop.shared-mask { border-inline-start-style: dotted; }
.hop.ended { border-inline-start-style: dashed; }
.hop small { display: block; font-style: italic; }
.hop :global(b) { font-weight: inherit; }
