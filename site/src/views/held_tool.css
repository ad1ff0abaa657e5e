.tool { filter: drop-shadow(1px 2px 1.5px rgb(0 0 0 / 0.7)); }
.reach { fill: none; stroke: white; stroke-width: 1.5; }
.steel { fill: #d5dade; }
.brass { fill: #d9ad4c; }
.wood { fill: #a35f2e; }
.frame { fill: none; stroke: #d5dade; stroke-width: 5; stroke-linejoin: round; }
.shine { fill: white; opacity: 0.4; }
