@import "stet/look";
@import "./layouts.css";

@palette { color: #1f6b45; gray: warm }

:root {
  color-scheme: light;
  --paper: #fdf6e3;
  --ink: #20372c;
  --leaf: #1f6b45;
  --lemon: #ffd83d;
  --radius: 0.8rem;
  --font-heading: "Iowan Old Style", "Palatino Linotype", Georgia, "DejaVu Serif", serif;
}

body { background: var(--paper); color: var(--ink); }

/* A letter looks the same on a wheel as it does in the word. */
.tile .edge { fill: #20372c55; }
.tile .face { fill: #fff; stroke: var(--ink); stroke-width: 2; transition: fill 0.3s; }

.tile > text {
  fill: var(--ink);
  font-family: var(--font-heading);
  font-weight: 700;
  text-anchor: middle;
  transition: fill 0.3s;
}

.tile.right .face { fill: var(--leaf); }
.tile.right > text { fill: #fff; }
.tile.hinted .face { fill: #2563c9; }
.tile.hinted > text { fill: #fff; }

svg { user-select: none; }
