.plan { display: grid; grid-template-columns: minmax(0, 22cm); gap: 1.25rem; justify-content: center; padding: 1.25rem 1rem 2rem; }
.controls { justify-content: space-between; }
.controls p { font-size: 0.85rem; }
p, h2, figure, li { margin: 0; }

.page { display: grid; grid-template-columns: minmax(0, 1fr); gap: 3mm; padding: min(1cm, 4%); background: white; color: black; box-shadow: var(--lift); font-size: 12pt; line-height: 1.3; }
header { display: grid; grid-template-columns: minmax(0, 1fr) auto; gap: 4mm; align-items: end; }
h2 { display: -webkit-box; -webkit-box-orient: vertical; -webkit-line-clamp: 2; overflow: hidden; overflow-wrap: anywhere; font: 700 16pt / 1.2 var(--font-heading); }
.to-cut, .to-roll { font-weight: 600; }
figure { display: flex; gap: 2mm; align-items: end; }
figcaption { width: 24mm; font-size: 9pt; text-align: end; }
.sheet { width: 36mm; }
.sheet, .lino, canvas { outline: 1px solid black; box-shadow: none; }
.lino { image-rendering: pixelated; }
footer, ul, li { display: flex; flex-wrap: wrap; gap: 1mm 5mm; align-items: center; justify-content: space-between; font-size: 10pt; }
ul { margin: 0; padding: 0; list-style: none; }
li { gap: 2mm; }
li canvas { width: 8mm; image-rendering: pixelated; }
small { font-size: 9pt; color: inherit; }

@media screen and (max-width: 600px) {
  figure { flex-direction: column-reverse; }
  .sheet { width: 24mm; }
  .lino { image-rendering: auto; }
}

/* 20 cm is 755.9 pixels. A canvas is printed in whole ones, so that could lose a quarter of a millimeter. */
@media print {
  .plan { display: block; padding: 0; }
  .controls { display: none; }
  .page { width: 756px; margin: 0 auto; padding: 1mm 0; box-shadow: none; break-inside: avoid; print-color-adjust: exact; }
  .page + .page { break-before: page; }
}
