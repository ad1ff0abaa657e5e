.red-key { margin: 0; font-size: 0.8rem; line-height: 1.3; }
.sample { display: inline-block; width: 1.5em; height: 1em; margin-inline-end: 0.5em; border-radius: 2px; vertical-align: -0.15em; background: repeating-linear-gradient(135deg, rgb(214 41 66) 0 2px, rgb(214 152 134) 2px 5px); }
