.patches { max-height: max(14rem, 100dvh - 27rem); border-radius: var(--radius); background: var(--background); }
button[aria-pressed="true"] { background: rgb(214 24 56); color: white; }
hgroup p { font-size: 0.85rem; }
