.finder { width: 100%; }
.found { padding-block: 0.55rem; display: grid; max-width: 16rem; line-height: 1.3; white-space: normal; }
.found b { font-weight: 600; }
.found small { color: var(--muted-foreground); }
