.welcome { max-width: 72rem; margin: 0 auto; padding: 1.75rem 1.5rem 3rem; }
header { display: grid; grid-template-columns: 1.25fr 1fr; gap: 3rem; align-items: center; }
h1 { font-size: clamp(2rem, 4.4vw, 3.2rem); line-height: 1.02; margin: 0.3rem 0 0.8rem; }
hgroup p:last-child { font-size: 1.05rem; }
em { color: var(--primary-text); font-style: normal; font-weight: 600; }
.heading { margin: 1.75rem 0 1rem; }
.heading button { max-width: 100%; }
.heading button span { overflow: hidden; text-overflow: ellipsis; white-space: nowrap; }
h2 { margin: 0; font-size: 1.3rem; }

.stages { display: grid; grid-template-columns: repeat(3, 1fr); gap: 1rem; margin: 0; padding: 0; list-style: none; }
.stages li { display: grid; gap: 0.6rem; align-content: start; font-size: 0.8rem; text-align: center; color: var(--muted-foreground); rotate: -2deg; }
.stages li:nth-child(2) { rotate: 1.5deg; }

.choices { display: grid; grid-template-columns: repeat(4, minmax(0, 1fr)); gap: 1.75rem; }
.choice, .own { display: grid; gap: 0.4rem; align-content: start; padding: 0; text-align: start; white-space: normal; background: none; transition: translate 0.2s; }
.choice:hover { translate: 0 -5px; }
.blank { display: grid; place-content: center; justify-items: center; gap: 0.6rem; aspect-ratio: 1; padding: 0.6rem; border: 2px dashed var(--muted-foreground); border-radius: var(--radius); }
.blank p { margin: 0; font-size: 0.85rem; text-align: center; overflow-wrap: anywhere; }
.name { display: flex; flex-wrap: wrap; align-items: center; gap: 0.3rem; margin-top: 0.5rem; }
.name strong { margin-inline-end: auto; font: 700 1.35rem var(--font-heading); }

@media (max-width: 1000px) {
  .choices { grid-template-columns: repeat(2, minmax(0, 1fr)); }
}

@media (max-width: 760px) {
  header, .choices { grid-template-columns: minmax(0, 1fr); gap: 1.75rem; }
}
