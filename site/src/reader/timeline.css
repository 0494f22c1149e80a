/* This bar's height is part of `bars_height` in viewport.stet. */
.timeline {
  grid-area: timeline;
  display: grid;
  grid-template-columns: 14rem 1fr auto;
  align-items: center;
  gap: 0.5rem 1.5rem;
  min-height: 4.75rem;
  padding: 0.6rem 1.25rem;
  border-top: 1px solid var(--night-line);
  background: var(--night-bar);
  color: var(--moon);
}

.now { display: grid; min-width: 0; }
.now small { color: var(--gold); font-weight: 600; letter-spacing: 0.08em; text-transform: uppercase; }
.now strong { overflow: hidden; font: 1.2rem/1.4 var(--font-heading); text-overflow: ellipsis; white-space: nowrap; }

.track { display: flex; align-items: center; gap: 0.6rem; min-width: 0; }
.watched, .locked { flex-basis: 0; min-width: 7.5rem; }
.watched { display: grid; }
.watched input { width: 100%; min-height: 1.5rem; margin: 0; accent-color: var(--gold); }
.watched small { color: var(--mist); font-size: 0.75rem; text-align: center; white-space: nowrap; }

.first, .locked {
  display: flex;
  align-items: center;
  justify-content: center;
  gap: 0.4rem;
  height: 2.25rem;
  border-radius: var(--radius);
  font-size: 0.85rem;
}
.first { flex: none; padding-inline: 1rem; background: #f2c0631f; color: var(--gold); }
.locked { min-width: 10.5rem; background: repeating-linear-gradient(120deg, #ffffff10 0 8px, #ffffff05 8px 16px); color: var(--mist); }

.bookmark { width: 24rem; text-align: center; }
.stepper { display: flex; align-items: center; justify-content: center; gap: 0.75rem; }
.stepper input { width: 7rem; height: 4rem; font: 2.25rem var(--font-heading); text-align: center; }
.bookmark footer { justify-content: center; }

@media (max-width: 860px) {
  .timeline { position: sticky; bottom: 0; grid-template-columns: 1fr auto; gap: 0.25rem 0.75rem; padding: 0.5rem 1rem; }
  .now strong { font-size: 1rem; }
  .track { grid-area: 2 / 1 / 3 / 3; }
}
