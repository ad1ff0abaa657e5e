figure { display: grid; gap: 0.5rem; align-content: start; margin: 0; }
.frame { position: relative; }
svg { position: absolute; inset: 5%; width: 90%; }
.ring { fill: none; stroke: white; stroke-width: 7; filter: drop-shadow(0 0 3px black) drop-shadow(0 0 2px black); }
.recipe { min-height: 3em; margin: 0; font-size: 0.85rem; line-height: 1.5; color: var(--muted-foreground); }
