.controls { display: grid; justify-items: center; gap: 0.5rem; width: 100%; }

[role="status"] {
  display: grid;
  place-items: center;
  min-height: 1.6em;
  margin: 0;
  font-size: 1.05rem;
  text-align: center;
  text-wrap: balance;
}

/* This has a fixed height, so that the wheels don't jump when what's in it changes. */
.main-row {
  display: grid;
  justify-items: center;
  align-content: start;
  gap: 0.9rem;
  width: 100%;
  min-height: 6.3rem;
}

.big {
  width: min(100%, 21rem);
  height: 3.75rem;
  border: 2px solid var(--ink);
  border-radius: 2rem;
  background: var(--lemon);
  box-shadow: 0 5px 0 var(--ink);
  color: var(--ink);
  font: 700 1.4rem var(--font-heading);
  touch-action: manipulation;
  transition: translate 0.06s, box-shadow 0.06s;
}

.big.onward { background: var(--leaf); color: #fff; }
.big.spent { background: #ece5cf; }
.big:active { translate: 0 4px; box-shadow: 0 1px 0 var(--ink); }

.coming {
  display: flex;
  align-items: center;
  gap: 0.4rem;
  margin: 0;
  color: var(--muted-foreground);
  font-size: 0.85rem;
}

.coming span {
  width: 4rem;
  padding: 0.1rem 0;
  border-radius: 1rem;
  background: #20372c12;
  color: var(--ink);
  font-weight: 700;
  text-align: center;
}

.prize { display: flex; margin-top: -0.2rem; font-size: 1.5rem; }

.tools { display: grid; grid-template-columns: repeat(6, 1fr); width: min(100%, 33rem); }

.tool {
  flex-direction: column;
  gap: 0.2rem;
  height: auto;
  padding: 0.5rem 0.25rem;
  color: var(--ink);
  font-size: 0.8rem;
  white-space: nowrap;
  touch-action: manipulation;
}

.tool :global(svg) { width: 1.3rem; height: 1.3rem; }
.tool[aria-pressed="true"] { background: var(--ink); color: var(--paper); }

@media (forced-colors: active) {
  .tool[aria-pressed="true"] { background: Highlight; color: HighlightText; }
}
