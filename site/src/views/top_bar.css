header { display: flex; flex-wrap: wrap; align-items: center; gap: 0.25rem 1rem; padding: 0.5rem 1rem; background: rgb(0 0 0 / 0.3); }
h1 { flex: 1 1 7rem; min-width: 0; margin: 0; overflow: hidden; font-size: 1.35rem; text-overflow: ellipsis; white-space: nowrap; }
ol { display: flex; flex-wrap: wrap; gap: 0.2rem; margin: 0; padding: 0; list-style: none; }
li { display: flex; align-items: center; gap: 0.4rem; margin: 0; padding: 0.25rem 0.75rem; border-radius: 1rem; font-size: 0.85rem; text-transform: capitalize; color: var(--muted-foreground); }
li.done::after { content: "✓"; }
li[aria-current="step"] { background: var(--paper); color: #241b16; font-weight: 600; }

@media (max-width: 600px) {
  li { padding-inline: 0.4rem; font-size: 0.75rem; }
  li:not([aria-current="step"]) .name { position: absolute; clip-path: inset(50%); }
}

@media print {
  header { display: none; }
}
