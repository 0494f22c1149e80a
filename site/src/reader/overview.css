.counts { display: flex; justify-content: space-around; margin: 0 0 0.75rem; text-align: center; }
.counts div { display: flex; flex-direction: column-reverse; }
.counts dt { color: var(--muted-foreground); font-size: 0.8rem; font-weight: 400; }
.counts dd { margin: 0; font: 1.9rem/1.15 var(--font-heading); font-variant-numeric: lining-nums; }

.welcome { margin: 0 0 1rem; padding: 0.75rem; border-radius: var(--radius); background: color-mix(in srgb, var(--primary) 16%, transparent); font-size: 0.875rem; line-height: 1.45; }
