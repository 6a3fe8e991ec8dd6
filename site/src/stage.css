/* From the front, the layers are a spotlight, the shadows in the wings and the curtain's folds. */
#stage {
  grid-area: stage;
  display: block;
  width: 100%;
  cursor: ns-resize;
  touch-action: none;
  outline-offset: -2px;
  background:
    conic-gradient(at 50% -45%, #0000 169deg, #ffdf9e22 173deg 187deg, #0000 191deg),
    radial-gradient(ellipse 75% 90% at 50% 40%, #0000 25%, #12050fcc),
    repeating-linear-gradient(90deg, #3c0e20, #5c172b 1.6%, #671c31 2.3%, #4a1225 3.6%, #3c0e20 4.35%);
}

/* A touch on the stage can't scroll the page, so these keep it to 3/4 of the window's height. */
#stage { max-width: 145svh; margin-inline: auto; }
#stage.narrow { max-width: 101svh; }

.boards { fill: #4a2c22; }
.pool { fill: #ffdf9e2e; }
.apron { fill: #1b0f18; }
.trim { fill: var(--brass); }

#paused { fill: var(--cream); font: italic 26px var(--font-heading); text-anchor: middle; }
.narrow #paused { font-size: 34px; }

/* A pause stops the snores too, and each moment shows at once, without fading in. */
.paused :global(*) { animation-play-state: paused !important; transition: none !important; }

.handle { fill: transparent; cursor: grab; }
#stage:active { cursor: grabbing; }
