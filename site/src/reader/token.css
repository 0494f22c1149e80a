.token { cursor: pointer; outline: none; transition: opacity 0.25s; }
.disc, .tag { fill: var(--moon); text-anchor: middle; }
:global(.spotlit) .token:not(.lit, :hover, :focus-visible) { opacity: 0.3; }

.disc circle { fill: hsl(var(--hue) 35% 26%); stroke: hsl(var(--hue) 55% 66%); stroke-width: 2; }
.disc text { font-size: 28px; dominant-baseline: central; pointer-events: none; }

.dead .disc circle { fill: hsl(var(--hue) 6% 22%); stroke: var(--mist); }
.dead .disc text { filter: grayscale(1); opacity: 0.7; }
.skull rect { fill: var(--moon); stroke: var(--halo); stroke-width: 2; }
.skull :global(svg) { color: var(--halo); }

.mask .disc {
  --turn: calc(-35deg + var(--mask-number) * 58deg);
  transform: rotate(var(--turn)) translateX(38px) rotate(calc(-1 * var(--turn))) scale(0.56);
}
.mask .disc circle { stroke: var(--gold); stroke-width: 4; }

.token:is(:hover, :focus-visible) .disc circle { stroke: #fff; stroke-width: 4; }
.token[aria-pressed="true"] .disc circle { stroke: var(--gold); stroke-width: 4; filter: drop-shadow(0 0 10px var(--gold)); }

.tag.right { text-anchor: start; }
.tag.left { text-anchor: end; }
.name { font-family: var(--font-heading); paint-order: stroke; stroke: var(--halo); stroke-linejoin: round; stroke-width: 5; }

@media (prefers-reduced-motion: no-preference) {
  .token { animation: appear 0.7s; }
  .disc { transition: transform 0.7s; }
}
