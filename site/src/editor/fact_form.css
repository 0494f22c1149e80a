.name-field label { margin-bottom: 0.375rem; }
.name-field :global(input) { width: 100%; }
