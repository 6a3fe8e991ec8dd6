@import "stet/look";

@palette { color: #e3b552; gray: warm }

:root {
  --font-heading: "Iowan Old Style", "Palatino Linotype", Palatino, Georgia, "Liberation Serif", serif;
  --night: #150c16;
  --panel: #221523;
  --rule: #443046;
  --gold: #f0c767;
  --brass: #b98d3e;
  --cream: #f7ecd6;
  --dim: #bda9b4;
}

html, body { background: var(--night); color: var(--cream); }

svg { user-select: none; -webkit-user-select: none; }

h2 { margin: 0; font: 500 1.05rem var(--font-heading); letter-spacing: 0; }
small { color: var(--dim); font: 0.78rem / 1.35 var(--font-sans); }

/* A control that takes the focus mustn't end up under a phone's sticky stage. */
@media (max-width: 479px) and (min-height: 640px) {
  html { scroll-padding-block: calc(76vw + 10rem) 0.5rem; }
}
