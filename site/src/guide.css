circle {
  fill: currentColor;
  fill-opacity: 0.14;
  stroke: currentColor;
  stroke-width: 2.5;
  stroke-dasharray: 5 6;
  stroke-linecap: round;
}

@media (prefers-reduced-motion: reduce) {
  .idle { display: none; }
}
