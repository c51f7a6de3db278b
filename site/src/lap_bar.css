.lap-bar {
  display: flex;
  flex-wrap: wrap;
  align-items: center;
  justify-content: space-between;
  gap: 0 0.5rem;
  font-size: 0.9rem;
}

button {
  display: flex;
  align-items: center;
  gap: 0.5rem;
  width: auto;
  min-height: 2rem;
  border-radius: 0.3rem;
  outline-offset: 1px;
  font-size: inherit;
  touch-action: manipulation;
}

.track { flex: none; width: 2.25rem; padding: 2px; border-radius: 1rem; background: #7b8a82; }
[aria-checked="true"] .track { background: var(--leaf); }

.track::before {
  content: "";
  display: block;
  width: 1rem;
  height: 1rem;
  border-radius: 50%;
  background: #fff;
  transition: translate 0.15s;
}

[aria-checked="true"] .track::before { translate: calc(1.25rem - 4px); }

button, p { white-space: nowrap; }
p { display: flex; gap: 0 0.6rem; margin: 0; font-variant-numeric: tabular-nums; }
.out { color: #b3322c; }

/* A high-contrast theme would paint the track and the knob in the page's own color. */
@media (forced-colors: active) {
  .track { forced-color-adjust: none; padding: 1px; border: 1px solid ButtonText; background: ButtonFace; }
  .track::before { background: ButtonText; }
  [aria-checked="true"] .track { background: Highlight; }
  [aria-checked="true"] .track::before { background: HighlightText; }
}
