.stool, .arms, .sleeves, .legs, .shoes, .cheeks, .line { fill: none; stroke-linecap: round; }

.stool { stroke: #8a6540; stroke-width: 3.5; }
.cushion { fill: #a8793c; }
.arms { stroke: #0003; stroke-width: 7; }
.sleeves { stroke: #d9ab48; stroke-width: 9; }
.legs { stroke: #574b74; stroke-width: 10; }
.shoes { stroke: #d8c7b0; stroke-width: 7; }
.collar { fill: var(--cream); }

.hair { stroke: #ffdf9e30; }
.cheeks { stroke: #e2574c38; stroke-width: 8; }
.line { stroke: #3a2225; stroke-width: 1.5; }
.pupil { fill: #24151b; }
.mouth { fill: #5d2229; }

.rosette { fill: var(--night); }
.streak { fill: var(--cream); font-size: 16px; font-weight: 700; text-anchor: middle; }

.book { stroke: #1c0f18; stroke-width: 1.2; }
.cover-0 { fill: #34565e; }
.cover-1 { fill: #7d5431; }
.cover-2 { fill: #494170; }
.cover-3 { fill: #8a3d38; }
.cover-4 { fill: #4d6240; }
.gilt { stroke: #f0c76766; stroke-width: 2; }

.head { transform-origin: 0 20px; transition: transform 0.25s; }
.asleep .head { transform: translateY(6px) rotate(-22deg); transition-duration: 1s; }

.snore {
  fill: var(--cream);
  font: italic 700 22px var(--font-heading);
  animation: snore 3s linear infinite;
}

@keyframes snore {
  from { opacity: 0; transform: scale(0.8); }
  30% { opacity: 1; }
  to { opacity: 0; transform: translate(6px, -42px) scale(1.35); }
}

@media (prefers-reduced-motion: reduce) {
  .snore { animation: none; }
}
