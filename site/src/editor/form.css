.form-dialog { width: 34rem; }
.form-dialog :global(.hint) { margin-top: -0.7rem; color: var(--muted-foreground); }
.form-dialog :global(.pair) { display: grid; grid-template-columns: 1fr 1fr; align-items: start; gap: 1rem; }
.form-dialog :global(.pair input), .form-dialog :global(.pair select) { width: 100%; min-width: 0; }
.form-dialog footer { flex-wrap: wrap; }

.row-buttons { display: inline-flex; gap: 0.25rem; }
