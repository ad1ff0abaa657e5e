.ink-name { text-transform: capitalize; }

.fresh { position: absolute; inset: 0; z-index: 1; perspective: 2600px; cursor: pointer; scroll-margin: 1rem; }

/* "Hang it up" keeps to the middle, so that it doesn't move when the other button goes. */
.buttons { position: absolute; inset: auto 0 -0.7rem; display: grid; grid-template-columns: 1fr auto 1fr; gap: 0.5rem; }
.buttons::before { content: ""; }
.buttons button { justify-self: start; white-space: nowrap; box-shadow: var(--lift); }
.turning { animation: peel 1s ease-in-out; }
.leaving > * { opacity: 0; transition: 0.5s ease-in; }
.leaving .turning { scale: 0.2; translate: 40% 10%; }

@keyframes peel {
  0%, 20% { transform: rotateY(180deg); filter: contrast(0.2) brightness(1.7); }
  50% { filter: contrast(0.2) brightness(1.7); }
  65% { filter: none; }
}

@media (prefers-reduced-motion: reduce) {
  .turning { animation: none; }
}
