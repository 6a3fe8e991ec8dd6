text { font: 19px var(--font-heading); text-anchor: middle; }
.crowded text { font-size: 26px; }
.crowded rect { transform: scale(1.08); }
.chosen text { fill: var(--night); }

.lamp { opacity: 0.2; transition: opacity 0.2s; }
.lit { opacity: 1; }
