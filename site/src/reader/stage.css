.stage {
  grid-area: stage;
  position: relative;
  display: grid;
  grid-template: minmax(0, 1fr) auto / minmax(0, 1fr);
  background: var(--spotlight);
  color: var(--moon);
}

.stage :global(.zoomable-frame) { border: 0; border-radius: 0; background: none; }
.web { display: block; width: 100%; height: 100%; user-select: none; }
.web text { text-anchor: middle; }

.thread { fill: none; stroke: var(--bond); stroke-width: 2.5; opacity: 0.75; transition: opacity 0.25s; }

.token { cursor: pointer; outline: none; transition: opacity 0.25s; }
.disc { transition: transform 0.7s; }
.disc circle { fill: hsl(var(--hue) 35% 26%); stroke: hsl(var(--hue) 55% 66%); stroke-width: 2; }
.disc text { fill: var(--moon); font-size: 28px; dominant-baseline: central; }

.mask .disc {
  --turn: calc(-35deg + var(--mask-number) * 58deg);
  transform: rotate(var(--turn)) translateX(38px) rotate(calc(-1 * var(--turn))) scale(0.56);
}
.mask .disc circle { stroke: var(--gold); stroke-width: 4; }

.name {
  fill: var(--moon);
  font: 18px var(--font-heading);
  paint-order: stroke;
  stroke: #141e35;
  stroke-linejoin: round;
  stroke-width: 5;
}

.token:hover .disc circle, .token:focus-visible .disc circle { stroke: #fff; stroke-width: 4; }
.token[aria-pressed="true"] .disc circle { stroke: var(--gold); stroke-width: 4; filter: drop-shadow(0 0 10px var(--gold)); }

.spotlit .thread { opacity: 0.1; }
.spotlit .token:not(.lit, :hover, :focus-visible) { opacity: 0.28; }
.spotlit .thread.lit { stroke-width: 3; opacity: 1; }

.caption { fill: var(--bond); pointer-events: none; }
.caption text { fill: color-mix(in srgb, var(--bond) 55%, white); font-size: 13px; paint-order: stroke; stroke: #141e35; stroke-linejoin: round; stroke-width: 3; }

.legend {
  display: flex;
  flex-wrap: wrap;
  gap: 0.15rem 1rem;
  min-height: 2rem;
  margin: 0;
  padding: 0.25rem 1.25rem 0.6rem;
  color: var(--mist);
  font-size: 0.8rem;
  list-style: none;
}
.legend li { display: flex; align-items: center; gap: 0.4rem; margin: 0; }
.legend li::before { content: ""; width: 1rem; border-top: 3px solid var(--bond); }

@media (prefers-reduced-motion: no-preference) {
  .token, .thread { animation: appear 0.7s; }
}

@keyframes appear { from { opacity: 0; } }

@media (max-width: 860px) {
  .stage { height: 62svh; }
  .legend { gap: 0 0.6rem; padding-inline: 0.75rem; font-size: 0.7rem; }
  .legend li::before { width: 0.5rem; }
}
