@import "stet/look";

@palette { color: #e3b552; gray: warm }

:root {
  --font-heading: "Iowan Old Style", "Palatino Linotype", Palatino, Georgia, "Liberation Serif", serif;
  --night: #150c16;
  --panel: #221523;
  --rule: #443046;
  --gold: #f0c767;
  --brass: #b98d3e;
  --cream: #f7ecd6;
  --dim: #bda9b4;
}

html, body { background: var(--night); color: var(--cream); }

svg { user-select: none; -webkit-user-select: none; }

h2 { margin: 0; font: 500 1.05rem var(--font-heading); letter-spacing: 0; }
small { color: var(--dim); font: 0.78rem / 1.35 var(--font-sans); }

/* A control that takes the focus mustn't end up under what src/pinned.css keeps in view on a phone.
   So this adds up the height of each part, on a touch screen and rounded up:
     76vw     the stage, whose narrow picture is 620 high for 840 across
     3rem     the bar with the clock
     4.5rem   the prediction's three lines
     2.5rem   the warning's two lines */
@media (max-width: 479px) and (min-height: 640px) {
  html { scroll-padding-block: calc(76vw + 3rem + 4.5rem + 2.5rem) 0.5rem; }
}
