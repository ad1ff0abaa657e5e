.debrief { max-width: 84rem; margin: 0 auto; padding: 1.25rem 1.5rem; }
header { display: flex; flex-wrap: wrap; justify-content: space-between; align-items: end; gap: 1rem; margin-bottom: 1.5rem; }
h2 { font: 700 1.7rem var(--font-heading); }

.report { display: grid; grid-template-columns: minmax(0, 2.1fr) minmax(0, 1fr) 25rem; gap: 1.5rem; align-items: start; }
.beside { display: grid; gap: 0.9rem; }
figure { position: relative; display: grid; gap: 0.4rem; align-content: end; margin: 0; }
.large { gap: 0; background: var(--paper); box-shadow: var(--lift); }
.large :global(.image) { padding-bottom: 1.5%; box-shadow: none; }
.signature { display: flex; gap: 1em; justify-content: space-between; margin: 0; padding: 0 5% 4%; font: italic 1rem Georgia, serif; color: #57504a; }
.title { min-width: 0; text-align: center; overflow-wrap: anywhere; }
.lesson { margin: 0; padding: 0.7rem 1rem; border-radius: var(--radius); background: var(--panel); font: italic 1.05rem / 1.45 Georgia, serif; }

.stroke { position: absolute; bottom: 0; width: 100%; fill: white; filter: drop-shadow(0 0 1.5px black); }
.stroke polyline { fill: none; stroke: white; stroke-width: 4; stroke-linejoin: round; stroke-dasharray: 1; }

@media (prefers-reduced-motion: no-preference) {
  .stroke polyline { animation: retrace 1.2s ease-out; }
}

@keyframes retrace { from { stroke-dashoffset: 1; } }

@media (max-width: 1000px) {
  .report { grid-template-columns: minmax(0, 2.1fr) minmax(0, 1fr); gap: 1rem; }
  section { grid-column: 1 / -1; min-width: 0; }
}

@media (max-width: 600px) {
  .debrief { padding: 1rem; }
  header :global([role="tab"]) { flex-direction: column; gap: 0; height: auto; padding-block: 0.3rem; }
  .eyebrow { font-size: 0.6rem; letter-spacing: 0.04em; }
  .signature { font-size: 0.8rem; }
}
