figure { display: grid; gap: 0.5rem; align-content: start; margin: 0; }
.frame { position: relative; }
svg { position: absolute; inset: 5%; width: 90%; }
.ring { fill: none; stroke: white; stroke-width: 7; filter: drop-shadow(0 0 3px black) drop-shadow(0 0 2px black); }

/* Its words follow the pointer, so its height is fixed, or the page could move under the gouge. */
.recipe { height: 3em; margin: 0; font-size: 0.85rem; line-height: 1.5; color: var(--muted-foreground); }

@media (max-width: 50em) {
  .recipe { height: 4.5em; }
}

@media (max-width: 680px) {
  figure { grid-template: "frame caption" auto "frame recipe" 1fr / 9rem minmax(0, 1fr); gap: 0.3rem 0.9rem; }
  .frame { grid-area: frame; }
}
