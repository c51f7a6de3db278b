.gallery {
  display: grid;
  grid-template-columns: repeat(auto-fill, minmax(min(11rem, 45%), 1fr));
  gap: 0.6rem;
  margin: 1rem 0 0;
  padding: 0;
  list-style: none;
}

li { margin: 0; }

.round {
  display: grid;
  justify-items: center;
  gap: 0.2rem;
  width: 100%;
  height: 100%;
  padding: 0.6rem 0.3rem;
  border: 2px solid transparent;
  border-radius: 1rem;
  background: #e6f1ea;
  text-align: center;
  white-space: normal;
}

.round:hover { background: #fff0b8; }
.round[aria-current="true"] { border-color: var(--ink); }
.round > svg { width: 6rem; height: 6rem; }

strong { font: 700 0.85rem var(--font-heading); }
small, .challenge {
  display: flex;
  align-items: center;
  justify-content: space-between;
  width: min(100%, 7rem);
  font-size: 0.8rem;
  white-space: nowrap;
}

@media (forced-colors: active) {
  .round[aria-current="true"] { border-color: ButtonText; background: Highlight; color: HighlightText; }
}
