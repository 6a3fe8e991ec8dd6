.pinned { display: contents; }

#prediction {
  grid-area: prediction;
  box-sizing: content-box;
  margin: 0;
  padding: 0 0.9rem 0.65rem;
  text-align: center;
  font-variant-numeric: tabular-nums;
}

/* The warning goes as she makes a change, and mustn't move the slider that she's making it with. */
#looking-back {
  grid-area: note;
  display: block;
  box-sizing: content-box;
  min-height: 1lh;
  padding-bottom: 0.2rem;
  color: var(--gold);
  line-height: 1rem;
  text-align: center;
}

/* The prediction changes as she sways, and mustn't move the controls under it. */
@media (max-width: 759px) {
  #prediction { min-height: 2lh; align-content: center; }
}

@media (max-width: 699px) {
  .pinned { display: block; }
  #prediction { min-height: 3lh; padding-bottom: 0.2rem; }
}

@media (max-width: 379px) {
  #looking-back { min-height: 2lh; }
}

/* On a phone the controls are far below, so these stay in view while they're used. If they grow
   taller, so must the scroll padding in style.css. */
@media (max-width: 479px) and (min-height: 640px) {
  .pinned { position: sticky; top: 0; z-index: 1; background: var(--night); box-shadow: 0 4px 12px #0008; }
}
