.coach { display: grid; gap: 0.4rem; align-content: start; min-height: 5.4rem; }
p { margin: 0; }
.instruction { font-size: 1rem; text-align: center; }
.hint { display: grid; grid-template-columns: auto 1fr; gap: 0.7rem; align-items: center; padding: 0.4rem 0.8rem; border-radius: var(--radius); background: #6d1a2c; font-size: 0.88rem; line-height: 1.4; }
.stale { visibility: hidden; }

@media (max-height: 760px) {
  .instruction, .hint { font-size: 0.8rem; }
}

/* There's room kept for a hint, so that the tools below don't jump when one comes. */
@media (max-width: 680px) {
  .coach { min-height: 7.6rem; }
  .instruction { font-size: 0.92rem; }
}
