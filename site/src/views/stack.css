.line { display: grid; grid-template-columns: repeat(3, 1fr); gap: 0.5rem; margin-top: 0.9rem; padding-top: 5px; border-top: 2px solid #a8977c; }
.hung { position: relative; display: block; padding: 0; transform-origin: top; transition: rotate 0.3s; }
.hung:hover { rotate: 3deg; }
.lost { display: block; min-height: 1.5em; margin-top: 0.2rem; font-size: 0.72rem; line-height: 1.5; text-align: center; white-space: nowrap; color: #ff9db0; }

/* The clothespin. */
.hung::after { content: ""; position: absolute; top: -14px; left: calc(50% - 3px); width: 6px; height: 20px; border-radius: 2px; background: #c99655; }

.close-up { width: min(92vw, 100dvh - 13rem); min-width: min(92vw, 20rem); max-width: none; }
h2 { margin: 0; }
