.spine { display: grid; max-width: 16rem; padding-block: 0.2rem; line-height: 1.3; overflow-wrap: anywhere; white-space: normal; }
.spine small { color: var(--muted-foreground); }
