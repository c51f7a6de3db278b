.machine { display: block; width: 100%; max-height: var(--machine-height); }

.wheel { --rind: #3f9d56; --pith: #e9f6d3; --flesh: #f4675f; }
.wheel.lemon { --rind: #f2b90f; --pith: #fffbe3; --flesh: #ffdf55; }

.rind { fill: var(--rind); stroke: var(--rind); stroke-width: 4; stroke-linejoin: round; }
.pith { fill: var(--pith); }
.flesh { fill: var(--flesh); }
.seed { fill: #7a2a2a; }
line { stroke: var(--pith); stroke-width: 4; }

.wheel-mark { fill: var(--ink); }

.frame-mark {
  fill: var(--paper);
  stroke: var(--ink);
  stroke-width: 2.5;
  stroke-linejoin: round;
  transition: fill 0.15s;
}

.home .frame-mark { fill: var(--ink); }

.gate { fill: #ffffff50; stroke: var(--ink); stroke-width: 3.5; transition: opacity 0.4s; }
.gate.shut { opacity: 0; }

.wanted circle { fill: var(--ink); stroke: #fff; stroke-width: 2; }
.wanted text { fill: #fff; font: 700 17px var(--font-heading); text-anchor: middle; }

@media (forced-colors: active) {
  .frame-mark { fill: Canvas; stroke: CanvasText; }
  .home .frame-mark { fill: CanvasText; }
}
