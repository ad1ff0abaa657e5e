.transfer { display: grid; grid-template-columns: minmax(0, max(20rem, 100dvh - 9rem)) 23rem; gap: 3rem; justify-content: center; align-items: center; padding: 2rem 1.5rem; }
.lino { padding: 3%; border-radius: 4px; background: rgb(128 124 116); box-shadow: 0 6px 0 #8a6f47, var(--lift); perspective: 2200px; }
.tracing { opacity: 0.9; rotate: -1deg; transition: transform 0.9s ease-in-out; }
.tracing.flipped { transform: rotateY(180deg); }
.tracing.rubbed { animation: rub 0.175s 4; }
@keyframes rub { 50% { translate: 3px 1px; } }
h2 { font: 700 1.7rem var(--font-heading); }
[role="status"] { min-height: 3.2em; font-style: italic; }
figure { display: grid; gap: 0.5rem; width: 13rem; }

@media (max-width: 860px) {
  .transfer { grid-template-columns: minmax(0, 32rem); gap: 1.75rem; padding: 1rem; }
}
