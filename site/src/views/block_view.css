.block { position: relative; border-radius: 3px; box-shadow: 0 6px 0 #8a6f47, var(--lift); cursor: none; touch-action: none; user-select: none; }
canvas { display: block; width: 100%; height: auto; border-radius: inherit; }
svg { position: absolute; inset: 0; width: 100%; pointer-events: none; }
svg > g { filter: drop-shadow(1px 2px 1.5px rgb(0 0 0 / 0.7)); }
.reach { fill: none; stroke: white; stroke-width: 1.5; }
.steel { fill: #d5dade; }
.brass { fill: #d9ad4c; }
.wood { fill: #a35f2e; }
