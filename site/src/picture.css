.picture { display: block; width: 100%; max-height: var(--picture-height); }
.plate { fill: #e6f1ea; transition: fill 0.6s; }
.done .plate { fill: #fff0b8; }

.rays {
  opacity: 0;
  scale: 0.8;
  stroke: #f2b90f;
  stroke-width: 4;
  stroke-linecap: round;
  transform-origin: 100px 100px;
}

.rays line:nth-child(even) { stroke: #f4675f; }
.done .rays { opacity: 1; scale: 1; }

@media (prefers-reduced-motion: no-preference) {
  .done .rays { rotate: 54deg; transition: opacity 0.3s, scale 0.4s, rotate 2.5s ease-out; }
  .done .stage { transform-origin: 100px 180px; animation: hop 0.7s; }
}

@keyframes hop {
  20% { transform: scale(1.08, 0.9); }
  50% { transform: translateY(-14px) scale(0.96, 1.05); }
  80% { transform: scale(1.03, 0.97); }
}
