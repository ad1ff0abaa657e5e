.draft { display: grid; grid-template-columns: minmax(0, max(20rem, 100dvh - 12rem)) 24rem; gap: 1rem 3rem; justify-content: center; align-items: start; padding: 1rem 1.5rem; }
header { grid-column: 1 / -1; display: flex; align-items: center; gap: 1rem; }
header button { flex: none; }
h1 { min-width: 0; margin: 0; overflow: hidden; font-size: 1.7rem; text-overflow: ellipsis; white-space: nowrap; }
figure { display: grid; gap: 0.6rem; margin: 0; }
figcaption { font-size: 0.85rem; text-align: center; }
fieldset { display: grid; gap: 0.6rem; min-width: 0; margin: 0; }
.inks { display: grid; grid-template-columns: repeat(auto-fill, minmax(7rem, 1fr)); gap: 0.6rem 0.4rem; }
.name { text-transform: capitalize; white-space: nowrap; }
.level { display: grid; grid-template-columns: 6rem minmax(0, 1fr) 4.6rem; gap: 0.5rem; align-items: center; }
.level input { width: 100%; min-width: 0; }
[role="status"] { min-height: 3em; margin: 0; }

/* The preview is small enough to stay in view with the levels. */
@media (max-width: 860px) {
  .draft { grid-template-columns: minmax(0, 32rem); padding: 0.5rem 1rem 1rem; }
  figure :global(.image) { justify-self: center; width: min(100%, 36dvh); }
}
