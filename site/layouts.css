/* Where the game's parts go on each screen. At the usual text size, 1rem is 16 pixels.

   Layout                     Screens
   Side by side               Any that isn't below, such as a laptop's.
   Stacked                    Upright and up to 56rem wide, or either way up and up to 33rem wide.
     Stacked and short        Those of them that are upright and up to 42rem high.
     Stacked and scrolling    Those of them that are sideways and up to 32rem high.
   Sideways phone             Sideways, up to 32rem high and over 33rem wide.

   A view's own sheet has its look when side by side. Those sheets come after this one, so a rule
   here begins with .page to outrank them. */

/* Side by side: the card is at the left of the wheels. The other layouts begin from this. */
.page {
  --picture-height: max(9rem, 100dvh - 26.5rem);
  --machine-height: max(13rem, 100dvh - 20rem);
  display: grid;
  grid-template-rows: auto 1fr;
  max-width: 78rem;
  min-height: 100dvh;
  margin: auto;
  padding: 1rem 2rem;
}

.page main {
  display: grid;
  grid-template-columns: minmax(0, 5fr) minmax(0, 8fr);
  align-items: center;
  gap: 2.5rem;
}

/* In any layout, the labels take less room as the screen narrows. */
@media (width <= 72rem) {
  .page .lap-bar p { flex-direction: column; line-height: 1.1; }
}

@media (width <= 64rem) {
  .page .opener-label { display: none; }
  .page nav button { padding-inline: 0.6rem; }
  .page .controls > p { min-height: 2.6em; font-size: 0.9rem; line-height: 1.3; }
  .page .main-row { min-height: 5.7rem; }
  .page .big { height: 3.25rem; }
  .page .tool { font-size: 0.65rem; }
}

/* In every layout but side by side, the tally is a column beside the picture. */
@media (orientation: portrait) and (width <= 56rem), (width <= 33rem),
    (orientation: landscape) and (height <= 32rem) {
  .page > header { margin-bottom: 0.25rem; }
  .page .object { align-items: center; border-radius: 1.25rem; }
  .page .tally { display: grid; margin: 0; padding: 0; border: 0; }
  .page .tally div { display: flex; align-items: baseline; justify-content: space-between; gap: 0.5rem; }
}

/* Stacked: the card is above the wheels. The switch is beside the picture, to leave them the height. */
@media (orientation: portrait) and (width <= 56rem), (width <= 33rem) {
  .page {
    --picture-height: max(6.5rem, 19dvh);
    --word-height: 12.5dvh;
    --machine-height: max(10rem, 68.5dvh - 19rem);
    padding: 0.5rem 0.75rem;
  }

  .page main { grid-template-columns: minmax(0, 1fr); align-content: space-evenly; gap: 0.25rem; }

  .page .object {
    grid-template-columns: auto minmax(0, 1fr) auto;
    padding: 0.25rem max(0.75rem, 14vw - 3rem) 0.5rem;
  }

  .page .lap-bar {
    display: grid;
    grid-template-rows: auto 2.4em;
    gap: 0.15rem;
    font-size: clamp(0.78rem, 3.4vw, 1rem);
    line-height: 1.2;
  }

  .page .lap-bar button { flex-direction: column; align-items: start; gap: 0.2rem; padding-block: 0.2rem; }
  .page .lap-bar p { line-height: inherit; }
  .page .word { grid-area: 2 / 1 / 3 / 4; }
  .page .tally { gap: 0.4rem; max-width: 10rem; }
  .page .tally div { white-space: nowrap; }
  .page .tally dd { font-size: 1.3rem; }
  .page .works { gap: 0.25rem; }

  /* Stacked and short: the card and the buttons are smaller, and the wheels take what's left. */
  @media (orientation: portrait) and (height <= 42rem) {
    .page {
      --picture-height: max(5rem, 14.5dvh);
      --machine-height: none;
      padding-block: 0.25rem;
    }

    .page main { grid-template-rows: auto 1fr; align-items: stretch; }
    .page .object { padding-bottom: 0.25rem; }
    .page .tally { gap: 0.1rem; }
    .page .tally dd { font-size: 1.1rem; }
    .page .works { grid-template-rows: minmax(8.75rem, 1fr) auto; }

    /* A drawing would stretch its row to suit its width. With no height it asks for none, and its
       least height then fills the row that it's given. */
    .page .machine { height: 0; min-height: 100%; }

    .page .controls { gap: 0.25rem; }
    .page .main-row { gap: 0.65rem; min-height: 4.9rem; }
    .page .big { height: 2.75rem; font-size: 1.25rem; }
    .page .tool { padding-block: 0.2rem; }
  }

  /* Stacked and scrolling: the whole game can't fit, so each drawing is sized to be seen whole. */
  @media (orientation: landscape) and (height <= 32rem) {
    .page {
      --picture-height: calc(34dvh - 2rem);
      --word-height: 24dvh;
      --machine-height: 48dvh;
      padding-block: 0.25rem;
    }

    .page h1 { font-size: 1.2rem; }
    .page main { align-items: start; }
    .page .object { padding: 0.5rem; }
  }
}

/* Sideways phone: the tools go under the card, and the picture and the wheels fill what's left. */
@media (orientation: landscape) and (height <= 32rem) and (width > 33rem) {
  .page {
    --picture-height: none;
    --word-height: 24dvh;
    --machine-height: none;
    padding: 0.25rem 0.5rem;
  }

  .page h1 { font-size: 1.2rem; }

  .page main {
    grid-template:
      "card wheels" 1fr
      "card advice" auto
      "tools swap" auto / minmax(min-content, 1fr) minmax(0, 1fr);
    align-items: stretch;
    gap: 0.25rem 0.5rem;
  }

  .page .object {
    grid-area: card;
    grid-template: auto 1fr auto / minmax(0, 1fr) auto;
    padding: 0.25rem 0.625rem;
  }

  .page :is(.lap-bar, .word) { grid-column: 1 / 3; }
  .page .tally { grid-area: 2 / 2; }
  .page .tally dd { font-size: 1.1rem; }

  /* These fill their rows without stretching them, as the wheels do when stacked and short. */
  .page :is(.picture, .machine) { height: 0; min-height: 100%; }

  .page :is(.works, .controls) { display: contents; }
  .page .machine { grid-area: wheels; }
  .page .controls > p { grid-area: advice; min-height: 2.5em; font-size: 0.85rem; line-height: 1.25; }
  .page .main-row { grid-area: swap; gap: 0.55rem; min-height: 4.5rem; }
  .page .big { height: 2.5rem; font-size: 1.25rem; }
  .page .tools { grid-area: tools; place-self: center; }
  .page .tool { padding-inline: 0.1rem; }

  /* A message is no wider than the card, so that it's clear of the wheels. */
  :is(.toasts, #notices):not(dialog *) { max-width: calc(50vw - 1.75rem); }
}

/* On a phone, held either way, the controls are along the bottom. So a message goes over the card,
   and needs no room below the page. One that Stet has moved into a dialog stays at the bottom,
   clear of Close. */
@media (width <= 33rem), (orientation: landscape) and (height <= 32rem) {
  .toasts:not(dialog *) { --toasts-inset: 3.25rem auto auto 1rem; }
  #notices:not(dialog *) { inset: 3.75rem auto auto 1rem; }
  body { padding-bottom: 0; }
}
