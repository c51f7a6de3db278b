.page {
  --picture-height: max(9rem, 100dvh - 26.5rem);
  --machine-height: max(13rem, 100dvh - 20rem);
  display: grid;
  grid-template-rows: auto 1fr;
  max-width: 78rem;
  min-height: 100dvh;
  margin: auto;
  padding: 1rem 2rem;
}

header { display: flex; align-items: center; justify-content: space-between; gap: 0.5rem; }

hgroup p {
  margin: 0;
  color: var(--muted-foreground);
  font-size: 0.75rem;
  letter-spacing: 0.08em;
  text-transform: uppercase;
}

h1 { margin: 0; font-size: clamp(1.05rem, 4vw, 2.2rem); line-height: 1.15; }
h1 b { font-weight: 700; text-transform: capitalize; }
h1 i { color: #c8403a; font-weight: 400; }

nav { display: flex; flex: none; }
nav button { color: var(--ink); }

main {
  display: grid;
  grid-template-columns: minmax(0, 5fr) minmax(0, 8fr);
  align-items: center;
  gap: 2.5rem;
}

.object {
  display: grid;
  padding: 0.75rem 1.25rem 1.25rem;
  border-radius: 1.75rem;
  background: #fffdf6;
  box-shadow: 0 0 0 1px #20372c14, 0 1rem 2.5rem -1rem #6b520a40;
}

.works { display: grid; justify-items: center; gap: 0.6rem; }

.tally {
  display: flex;
  margin: 0.75rem 0 0;
  padding-top: 0.9rem;
  border-top: 1px dashed #20372c40;
  text-align: center;
}

.tally div { flex: 1; }

.tally dt {
  color: var(--muted-foreground);
  font-size: 0.75rem;
  letter-spacing: 0.08em;
  text-transform: uppercase;
}

.tally dd { margin: 0; font: 700 1.6rem var(--font-heading); font-variant-numeric: lining-nums; }

@media (max-width: 64rem) {
  .opener-label { display: none; }
  nav button { padding-inline: 0.6rem; }
}

/* On an upright screen, the switch and the tally move beside the picture so that the whole game fits. */
@media (max-width: 56rem) and (orientation: portrait), (max-width: 33rem) {
  .page {
    --picture-height: max(6.5rem, 19dvh);
    --word-height: 12.5dvh;
    --machine-height: max(10rem, 68.5dvh - 19rem);
    padding: 0.5rem 0.75rem;
  }

  header { margin-bottom: 0.25rem; }
  main { grid-template-columns: minmax(0, 1fr); align-content: space-evenly; gap: 0.25rem; }

  .object {
    grid-template-columns: auto minmax(0, 1fr) auto;
    align-items: center;
    padding: 0.25rem max(0.75rem, 14vw - 3rem) 0.5rem;
    border-radius: 1.25rem;
  }

  .object :global(.word) { grid-area: 2 / 1 / 3 / 4; }
  .works { gap: 0.25rem; }

  .tally {
    display: grid;
    gap: 0.4rem;
    max-width: 10rem;
    margin: 0;
    padding: 0;
    border: 0;
  }

  .tally div {
    display: flex;
    align-items: baseline;
    justify-content: space-between;
    gap: 0.5rem;
    white-space: nowrap;
  }

  .tally dd { font-size: 1.3rem; }
}

/* On a short phone, the card is smaller, and the wheels take whatever height is left. */
@media (max-height: 42rem) and (orientation: portrait) {
  .page {
    --picture-height: max(5rem, 14.5dvh);
    --machine-height: none;
    padding-block: 0.25rem;
  }

  main { grid-template-rows: auto 1fr; align-items: stretch; }
  .object { padding-bottom: 0.25rem; }
  .works { grid-template-rows: minmax(8.75rem, 1fr) auto; }
  .works :global(.machine) { height: 0; min-height: 100%; }
  .tally { gap: 0.1rem; }
  .tally dd { font-size: 1.1rem; }
}

/* On a phone that's on its side, the wheels and their button have to stay in view together. */
@media (max-height: 32rem) and (orientation: landscape) {
  .page {
    --picture-height: calc(34dvh - 2rem);
    --word-height: 24dvh;
    --machine-height: 48dvh;
    padding-block: 0.25rem;
  }

  h1 { font-size: 1.2rem; }
  main { align-items: start; }
  .object { padding: 0.5rem; }
}

/* If it's wide enough, the tools go under the card, and the picture and the wheels fill what's left. */
@media (max-height: 32rem) and (orientation: landscape) and (width > 33rem) {
  .page { --picture-height: none; --machine-height: none; padding-inline: 0.5rem; }
  header { margin-bottom: 0.25rem; }

  main {
    grid-template:
      "card wheels" 1fr
      "card advice" auto
      "tools swap" auto / minmax(min-content, 1fr) minmax(0, 1fr);
    align-items: stretch;
    gap: 0.25rem 0.5rem;
  }

  .object {
    grid-area: card;
    grid-template: auto 1fr auto / minmax(0, 1fr) auto;
    align-items: center;
    padding: 0.25rem 0.625rem;
    border-radius: 1.25rem;
  }

  .object :global(.lap-bar), .object :global(.word) { grid-column: 1 / 3; }
  .object :global(.picture), .works :global(.machine) { height: 0; min-height: 100%; }
  .works { display: contents; }
  .works :global(.machine) { grid-area: wheels; }

  .tally { display: grid; grid-area: 2 / 2; margin: 0; padding: 0; border: 0; }
  .tally div { display: flex; align-items: baseline; justify-content: space-between; gap: 0.5rem; }
  .tally dd { font-size: 1.1rem; }
}
