.panel { grid-area: panel; padding: 1rem 1.25rem 2rem; overflow-y: auto; outline: none; background: var(--paper); }
#panel-top { display: flex; gap: 0.5rem; margin-bottom: 1rem; scroll-margin-top: 2rem; }
#panel-top search { flex: 1; }
#panel-top > button { flex: none; margin-inline-start: -0.5rem; }

@media (max-width: 860px) {
  .panel { flex: 1; }
  #panel-top { scroll-margin-block: 20svh 50svh; }
}
