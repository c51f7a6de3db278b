.stars { display: inline-flex; gap: 0.15em; color: #20372c55; }
.stars span { display: flex; }
.earned { color: #b07a00; }
.earned :global(svg) { fill: var(--lemon); }

@media (forced-colors: active) {
  .stars, .earned { color: inherit; }
  .earned :global(svg) { fill: currentColor; }
}
