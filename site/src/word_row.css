.word {
  display: block;
  width: 100%;
  max-height: var(--word-height, none);
  aspect-ratio: 400 / 146;
}

.lemon { fill: #ffdf55; }
.melon { fill: #f4867e; }

.bridge { fill: none; stroke: var(--ink); stroke-width: 4; }
.tile.meeting .face { stroke-width: 5; }

.goal { fill: var(--ink); font: 700 24px var(--font-heading); text-anchor: middle; }
.goal.met { fill: #5f8a70; }

/* A high-contrast theme changes the page behind a drawing, but not the drawing. */
@media (forced-colors: active) {
  .bridge { stroke: CanvasText; }
  .goal, .goal.met { fill: CanvasText; }
}
