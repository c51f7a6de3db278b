dialog { background: #fffdf6; color: var(--ink); }
dialog.panel-rounds { width: 52rem; max-width: calc(100vw - 1.5rem); }

header { display: flex; flex-wrap: nowrap; align-items: center; justify-content: space-between; }
h2 { margin: 0; font: 700 min(1.5rem, 6.7vw) var(--font-heading); }
