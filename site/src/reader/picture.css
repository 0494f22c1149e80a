.web { display: block; width: 100%; height: 100%; user-select: none; }

.thread { fill: none; stroke: var(--bond); stroke-width: 2.5; opacity: 0.75; transition: opacity 0.25s; }
.thread.shared-mask { stroke-dasharray: 0.1 8; stroke-linecap: round; stroke-width: 4; }
.thread.ended { stroke-dasharray: calc(14px * var(--bulk)) calc(10px * var(--bulk)); stroke-linecap: butt; }

.spotlit .thread { opacity: 0.1; }
.thread.lit.shared-mask:not(.ended) { stroke-dasharray: 0.1px calc(8px * var(--bulk)); }
.spotlit .thread.lit { stroke-width: calc(3px * var(--bulk)); opacity: 1; }

.raised { pointer-events: none; }

.caption { text-anchor: middle; fill: var(--bond); pointer-events: none; }
.caption text { fill: color-mix(in srgb, var(--bond) 55%, white); font-size: 13px; paint-order: stroke; stroke: var(--halo); stroke-linejoin: round; stroke-width: 3; }

@media (prefers-reduced-motion: no-preference) {
  .thread { animation: appear 0.7s; }
}

/* This leaves room for the zoom buttons. viewport.stet copies the width and the padding. */
@media (max-width: 860px) {
  .web { padding-bottom: 2rem; }
}
