/* This bar's height is part of `bars_height` in reader/viewport.stet. */
.top {
  display: flex;
  align-items: center;
  gap: 0.75rem;
  padding: 0.6rem 1.25rem;
  border-bottom: 1px solid var(--night-line);
  background: var(--night-bar);
  color: var(--moon);
}

.logo { flex: none; width: 1.6rem; height: 1.6rem; color: var(--gold); }
.top h1 { margin: 0; overflow: hidden; font-size: 1.5rem; text-overflow: ellipsis; white-space: nowrap; }
.top p { flex: 1; margin: 0.2rem 0 0; overflow: hidden; color: var(--mist); font: italic 1rem var(--font-heading); text-overflow: ellipsis; white-space: nowrap; }
.top .end { flex: none; gap: 0.25rem; margin-inline-start: auto; }

@media (max-width: 600px) {
  .top { gap: 0.25rem; padding-inline: 0.75rem 0.25rem; }
  .top h1 { font-size: 1.25rem; }
  .logo { display: none; }
}
