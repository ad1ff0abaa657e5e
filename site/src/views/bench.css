.bench { display: grid; grid-template: "tools work paper" / 16.5rem minmax(0, max(24rem, 100dvh - 11.5rem)) 17.5rem; gap: 1.25rem 1.75rem; justify-content: center; align-items: start; padding: 1.1rem 1.25rem 0.5rem; }
section { display: grid; gap: 0.8rem; min-width: 0; }
.tools { grid-area: tools; }
.tools[inert] { opacity: 0.35; }
.toolbox { display: grid; gap: 0.6rem; }
.toolbox > :global(button) { width: 100%; min-height: 2.4rem; justify-content: center; }
.toolbox > :global(button.ghost) { color: var(--muted-foreground); text-decoration: underline; text-underline-offset: 0.2em; }
.work { grid-area: work; gap: 0; }
.work .key { padding-block: 0.6rem 0.15rem; text-align: center; }
.unneeded { visibility: hidden; }
.bed { position: relative; }
.tools :global([role="tab"]) { flex: 1; justify-content: center; font: 700 1.1rem var(--font-heading); }
.paper { grid-area: paper; }
.aids { display: grid; gap: 0.5rem; align-content: start; }

@media (max-width: 1050px) {
  .bench { grid-template: "work tools" auto "paper tools" 1fr / minmax(0, 36rem) 16.5rem; }
  .paper { grid-template-columns: 1fr 1fr; }
}

/* The target leaves the paper's column, and goes just under the block. */
@media (max-width: 680px) {
  .bench { grid-template: "bed" "key" "target" "coach" "tools" / minmax(0, 1fr); gap: 0; padding: 1rem; }
  .work, .paper { display: contents; }
  .bed { grid-area: bed; }
  .key { grid-area: key; }
  .paper > :global(figure) { grid-area: target; margin-block: 0.3rem 0.7rem; }
  .work > :global(.coach) { grid-area: coach; }
  .tools { margin-block: 0.6rem 1.25rem; }
  .aids { margin-top: 0.8rem; }
}
