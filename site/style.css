@import "stet/look";

@palette { color: #d9a03c; gray: cool }

/* The stage and its bars are always dark. The panel, the editor and the dialogs follow the device. */
:root {
  --font-heading: "Iowan Old Style", "Palatino Linotype", Palatino, Georgia, "Liberation Serif", serif;
  --spotlight: radial-gradient(ellipse at 50% 40%, #1c2a49, #0e1526 75%);
  --night-bar: #0a101d;
  --night-line: #232d45;
  --halo: #141e35;
  --moon: #f1ecdf;
  --mist: #a3aec6;
  --paper: light-dark(#fbf8f1, #131b2e);
  --gold: #f2c063;
}

[data-bond="family"] { --bond: #eba23f; }
[data-bond="love"] { --bond: #f283c4; }
[data-bond="friendship"] { --bond: #4cc9a0; }
[data-bond="rivalry"] { --bond: #f0594f; }
[data-bond="work"] { --bond: #5fa4f5; }
[data-bond="other"] { --bond: #9aa3b8; }
.shared-mask { --bond: #b69cff; }

h2 { font-family: var(--font-heading); }
dialog h2 { font-size: 1.4rem; }

@keyframes appear { from { opacity: 0; } }

.app { display: flex; flex-direction: column; height: 100dvh; }
.app > main { flex: 1; min-height: 0; }
.unreadable, .unsaved { margin: 0; border-radius: 0; }
.unreadable p { flex: 1 1 18rem; margin: 0; }

/* src/reader/viewport.stet copies the panel's width, and the width at which it goes below. */
.reader {
  display: grid;
  grid-template: "stage panel" minmax(0, 1fr) "timeline timeline" auto / minmax(0, 1fr) 24rem;
}

@media (max-width: 860px) {
  .app { height: auto; min-height: 100dvh; }
  .reader { display: flex; flex-direction: column; }
}

.portrait {
  display: inline-grid;
  flex: none;
  place-items: center;
  width: 2em;
  height: 2em;
  border: 1.5px solid hsl(var(--hue) 55% 66%);
  border-radius: 50%;
  background: hsl(var(--hue) 35% 26%);
  color: var(--moon);
  font-size: 1.1rem;
  line-height: 1;
}
