.ink-name { text-transform: capitalize; }

.fresh { position: absolute; inset: 0; z-index: 1; perspective: 2600px; cursor: pointer; scroll-margin: 1rem; }
.fresh button { position: absolute; bottom: -0.7rem; left: 50%; translate: -50%; box-shadow: var(--lift); }
.turning { animation: peel 1s ease-in-out; }
.leaving > * { opacity: 0; transition: 0.5s ease-in; }
.leaving .turning { scale: 0.2; translate: 40% 10%; }

@keyframes peel {
  0%, 20% { transform: rotateY(180deg); filter: contrast(0.2) brightness(1.7); }
  50% { filter: contrast(0.2) brightness(1.7); }
  65% { filter: none; }
}

@media (prefers-reduced-motion: reduce) {
  .turning { animation: none; }
}
