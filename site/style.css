@import "stet/look";

@palette { color: #1f6b45; gray: warm }

:root {
  color-scheme: light;
  --paper: #fdf6e3;
  --ink: #20372c;
  --leaf: #1f6b45;
  --lemon: #ffd83d;
  --radius: 0.8rem;
  --font-heading: "Iowan Old Style", "Palatino Linotype", Georgia, "DejaVu Serif", serif;
}

body { background: var(--paper); color: var(--ink); }

/* A letter looks the same on a wheel as it does in the word. */
.tile .edge { fill: #20372c55; }
.tile .face { fill: #fff; stroke: var(--ink); stroke-width: 2; transition: fill 0.3s; }

.tile > text {
  fill: var(--ink);
  font-family: var(--font-heading);
  font-weight: 700;
  text-anchor: middle;
  transition: fill 0.3s;
}

.tile.right .face { fill: var(--leaf); }
.tile.right > text { fill: #fff; }
.tile.hinted .face { fill: #2563c9; }
.tile.hinted > text { fill: #fff; }

svg { user-select: none; }

/* A phone's controls are along the bottom, so a message goes over the card, and needs no room below
   the page. One that Stet has moved into a dialog stays at the bottom, clear of Close. */
@media (max-width: 33rem), (max-height: 32rem) and (orientation: landscape) {
  .toasts:not(dialog *) { --toasts-inset: 3.25rem auto auto 1rem; }
  #notices:not(dialog *) { inset: 3.75rem auto auto 1rem; }
  body { padding-bottom: 0; }
}

@media (max-height: 32rem) and (orientation: landscape) and (width > 33rem) {
  :is(.toasts, #notices):not(dialog *) { max-width: calc(50vw - 1.75rem); }
}
