@import "stet/look";

@palette { color: #f5a031; gray: warm }

:root {
  --font-heading: Rockwell, "Roboto Slab", "Bookman Old Style", Georgia, "DejaVu Serif", serif;
  --radius: 6px;
  --paper: rgb(250 243 226);
  --pink: #ff4f9a;
  --panel: rgb(255 240 220 / 0.055);
  --lift: 0 1px 2px rgb(0 0 0 / 0.5), 0 10px 24px rgb(0 0 0 / 0.35);
}

.studio { min-height: 100dvh; background: radial-gradient(ellipse at 50% 30%, #3b2c24, #1e1714 80%); }
.eyebrow { margin: 0; font: 600 0.72rem var(--font-sans); letter-spacing: 0.12em; text-transform: uppercase; color: var(--muted-foreground); }
dialog.confirm { overflow-wrap: anywhere; }
.bunting { height: 58px; background: url(./bunting.svg) repeat-x center top / auto 100%; }

.swatch { display: inline-block; flex: none; width: 1em; height: 1em; border-radius: 50%; vertical-align: -0.15em; box-shadow: 0 0 0 1px rgb(255 255 255 / 0.35); }

/* The paper's margin and grain are only styles, so that a canvas holds just what was printed. */
.image { position: relative; display: block; padding: 5%; background: var(--paper); box-shadow: var(--lift); }
.image canvas { display: block; width: 100%; height: auto; }
.image::after { content: ""; position: absolute; inset: 0; background: url(./grain.svg) 0 0 / 100%; pointer-events: none; }
.image.bare { padding: 0; }
.image.bare::after { content: none; }

/* A column of tools or inks, of which one is in the hand. */
.options { display: grid; gap: 0.3rem; }
.option { display: flex; align-items: center; justify-content: start; gap: 0.7rem; padding: 0.35rem 0.7rem; border: 1px solid transparent; border-radius: var(--radius); background: var(--panel); text-align: start; line-height: 1.3; }
.option:hover { border-color: var(--muted-foreground); }
.option[aria-pressed="true"] { border-color: var(--primary); background: rgb(245 160 49 / 0.16); }
.option small { display: block; color: var(--muted-foreground); }
.option .swatch { font-size: 1.6rem; }
.tally { margin: 0.6rem 0 0; text-align: center; font-variant-numeric: tabular-nums; }

@media (max-width: 680px) {
  .options { grid-template-columns: 1fr 1fr; }
  .option { gap: 0.4rem; padding-inline: 0.4rem; font-size: 0.8rem; white-space: normal; }
  .option svg { flex: none; width: 28px; }
}

/* A4 is 21 cm wide, and a browser shrinks a page that doesn't fit, so the plan's 20 cm need this. */
@page { margin: 10mm 4mm; }

@media print {
  .studio { min-height: 0; background: none; }
}
