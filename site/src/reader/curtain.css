.curtain {
  grid-area: 1 / 1 / 2 / 3;
  display: grid;
  flex: 1;
  place-content: center;
  justify-items: center;
  gap: 1rem;
  padding: 2rem;
  background: var(--spotlight);
  color: var(--moon);
  text-align: center;
}
.curtain > :global(svg) { width: 5rem; height: 5rem; color: var(--gold); stroke-width: 1; }
.curtain h2 { margin: 0; font-size: 2.25rem; }
.curtain p { max-width: 26rem; margin: 0; color: var(--mist); font-size: 1.05rem; }
