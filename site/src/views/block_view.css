.block { position: relative; border-radius: 3px; box-shadow: 0 6px 0 #8a6f47, var(--lift); cursor: none; touch-action: none; user-select: none; }
canvas { display: block; width: 100%; height: auto; border-radius: inherit; }
svg { position: absolute; inset: 0; width: 100%; pointer-events: none; }
