.controls { display: grid; justify-items: center; gap: 0.5rem; width: 100%; }

[role="status"] {
  display: grid;
  place-items: center;
  min-height: 1.6em;
  margin: 0;
  font-size: 1.05rem;
  text-align: center;
  text-wrap: balance;
}

/* This has a fixed height, so that the wheels don't jump when what's in it changes. */
.main-row {
  display: grid;
  justify-items: center;
  align-content: start;
  gap: 0.9rem;
  width: 100%;
  min-height: 6.3rem;
}

.big {
  width: min(100%, 21rem);
  height: 3.75rem;
  border: 2px solid var(--ink);
  border-radius: 2rem;
  background: var(--lemon);
  box-shadow: 0 5px 0 var(--ink);
  color: var(--ink);
  font: 700 1.4rem var(--font-heading);
  touch-action: manipulation;
  transition: translate 0.06s, box-shadow 0.06s;
}

.big.onward { background: var(--leaf); color: #fff; }
.big.spent { background: #ece5cf; }
.big:active { translate: 0 4px; box-shadow: 0 1px 0 var(--ink); }

.coming {
  display: flex;
  align-items: center;
  gap: 0.4rem;
  margin: 0;
  color: var(--muted-foreground);
  font-size: 0.85rem;
}

.coming span {
  width: 4rem;
  padding: 0.1rem 0;
  border-radius: 1rem;
  background: #20372c12;
  color: var(--ink);
  font-weight: 700;
  text-align: center;
}

.prize { display: flex; margin-top: -0.2rem; font-size: 1.5rem; }

.tools { display: grid; grid-template-columns: repeat(6, 1fr); width: min(100%, 33rem); }

.tool {
  flex-direction: column;
  gap: 0.2rem;
  height: auto;
  padding: 0.5rem 0.25rem;
  color: var(--ink);
  font-size: 0.8rem;
  white-space: nowrap;
  touch-action: manipulation;
}

.tool :global(svg) { width: 1.3rem; height: 1.3rem; }
.tool[aria-pressed="true"] { background: var(--ink); color: var(--paper); }

@media (forced-colors: active) {
  .tool[aria-pressed="true"] { background: Highlight; color: HighlightText; }
}

@media (max-width: 64rem) {
  [role="status"] { min-height: 2.6em; font-size: 0.9rem; line-height: 1.3; }
  .main-row { min-height: 5.7rem; }
  .big { height: 3.25rem; }
  .tool { font-size: 0.65rem; }
}

@media (max-height: 42rem) and (orientation: portrait) {
  .controls { gap: 0.25rem; }
  .main-row { gap: 0.65rem; min-height: 4.9rem; }
  .big { height: 2.75rem; font-size: 1.25rem; }
  .tool { padding-block: 0.2rem; }
}

/* On a phone that's on its side, these take their places in the grid that app.css lays out. */
@media (max-height: 32rem) and (orientation: landscape) and (width > 33rem) {
  .controls { display: contents; }
  [role="status"] { grid-area: advice; min-height: 2.5em; font-size: 0.85rem; line-height: 1.25; }
  .main-row { grid-area: swap; gap: 0.55rem; min-height: 4.5rem; }
  .big { height: 2.5rem; font-size: 1.25rem; }
  .tools { grid-area: tools; place-self: center; }
  .tool { padding-inline: 0.1rem; }
}
