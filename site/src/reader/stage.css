.stage {
  grid-area: stage;
  position: relative;
  display: grid;
  grid-template: minmax(0, 1fr) 0 auto / minmax(0, 1fr);
  background: var(--spotlight);
  color: var(--moon);
}

.stage :global(.zoomable-frame) { border: 0; border-radius: 0; background: none; }
.stage :global(.zoomable > .zoomable-buttons) { display: none; }

/* The buttons have zoomable's own styles, and viewport.stet copies their size. */
.zoom-controls { position: relative; }

.web { display: block; width: 100%; height: 100%; user-select: none; }

.thread { fill: none; stroke: var(--bond); stroke-width: 2.5; opacity: 0.75; transition: opacity 0.25s; }
.thread.shared-mask { stroke-dasharray: 0.1 8; stroke-linecap: round; stroke-width: 4; }
.thread.ended { stroke-dasharray: calc(14px * var(--bulk)) calc(10px * var(--bulk)); stroke-linecap: butt; }

.spotlit .thread { opacity: 0.1; }
.thread.lit.shared-mask:not(.ended) { stroke-dasharray: 0.1px calc(8px * var(--bulk)); }
.spotlit .thread.lit { stroke-width: calc(3px * var(--bulk)); opacity: 1; }

.raised { pointer-events: none; }

.caption { text-anchor: middle; fill: var(--bond); pointer-events: none; }
.caption text { fill: color-mix(in srgb, var(--bond) 55%, white); font-size: 13px; paint-order: stroke; stroke: var(--halo); stroke-linejoin: round; stroke-width: 3; }

/* The legend's height is in `bars_height` and `legend_height`, in viewport.stet. */
.legend {
  display: flex;
  flex-wrap: wrap;
  gap: 0.15rem 1rem;
  min-height: 2rem;
  margin: 0;
  padding: 0.25rem 1.25rem 0.6rem;
  color: var(--mist);
  font-size: 0.8rem;
  list-style: none;
}
.legend li { display: flex; align-items: center; gap: 0.4rem; margin: 0; }
.legend li::before { content: ""; width: 1rem; border-top: 3px solid var(--bond); }
.legend .shared-mask::before { border-top-style: dotted; }
.legend .ended::before { border-top: 3px dashed var(--mist); }
.legend .dead::before { content: none; }

@media (prefers-reduced-motion: no-preference) {
  .thread { animation: appear 0.7s; }
}

/* viewport.stet copies this width, the stage's height and the picture's padding. */
@media (max-width: 860px) {
  .stage { height: 64svh; }
  /* This leaves room for the zoom buttons. */
  .web { padding-bottom: 2rem; }
  .legend { gap: 0 0.6rem; padding-inline: 0.75rem; font-size: 0.7rem; }
  .legend li::before { width: 0.5rem; }
}
