.stage {
  grid-area: stage;
  position: relative;
  display: grid;
  grid-template: minmax(0, 1fr) 0 auto / minmax(0, 1fr);
  background: var(--spotlight);
  color: var(--moon);
}

.stage :global(.zoomable-frame) { border: 0; border-radius: 0; background: none; }
.stage :global(.zoomable > .zoomable-buttons) { display: none; }

/* The buttons have zoomable's own styles, and viewport.stet copies their size. */
.zoom-controls { position: relative; }

/* The legend's height is in `bars_height` and `legend_height`, in viewport.stet. */
.legend {
  display: flex;
  flex-wrap: wrap;
  gap: 0.15rem 1rem;
  min-height: 2rem;
  margin: 0;
  padding: 0.25rem 1.25rem 0.6rem;
  color: var(--mist);
  font-size: 0.8rem;
  list-style: none;
}
.legend li { display: flex; align-items: center; gap: 0.4rem; margin: 0; }
.legend li::before { content: ""; width: 1rem; border-top: 3px solid var(--bond); }
.legend .shared-mask::before { border-top-style: dotted; }
.legend .ended::before { border-top: 3px dashed var(--mist); }
.legend .dead::before { content: none; }

/* viewport.stet copies this width, and the stage's height. */
@media (max-width: 860px) {
  .stage { height: 64svh; }
  .legend { gap: 0 0.6rem; padding-inline: 0.75rem; font-size: 0.7rem; }
  .legend li::before { width: 0.5rem; }
}
