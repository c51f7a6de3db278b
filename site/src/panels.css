dialog { background: #fffdf6; color: var(--ink); }
dialog.panel-rounds { width: 52rem; max-width: calc(100vw - 1.5rem); }

header { display: flex; align-items: center; justify-content: space-between; }
h2 { margin: 0; font: 700 1.5rem var(--font-heading); }
