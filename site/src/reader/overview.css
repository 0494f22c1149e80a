.counts { display: flex; justify-content: space-around; margin: 0 0 0.75rem; text-align: center; }
.counts div { display: flex; flex-direction: column-reverse; }
.counts dt { color: var(--muted-foreground); font-size: 0.8rem; font-weight: 400; }
.counts dd { margin: 0; font: 1.9rem/1.15 var(--font-heading); font-variant-numeric: lining-nums; }
