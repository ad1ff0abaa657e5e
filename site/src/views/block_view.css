.block { position: relative; border-radius: 3px; box-shadow: 0 6px 0 #8a6f47, var(--lift); cursor: none; touch-action: none; user-select: none; }
canvas { display: block; width: 100%; height: auto; border-radius: inherit; }
svg { position: absolute; inset: 0; width: 100%; pointer-events: none; }

#block-keys { display: none; position: absolute; inset: 0 0 auto; margin: 0; padding: 0.2rem; background: rgb(0 0 0 / 0.7); font-size: 0.8rem; text-align: center; pointer-events: none; }
.block:focus-visible #block-keys { display: block; }
