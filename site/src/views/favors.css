svg { display: block; width: 100%; max-width: 22rem; margin: 0 auto; }
text { fill: var(--ink); font-size: 12.5px; text-anchor: middle; }
.square { fill: #6b5860; font-size: 14px; font-style: italic; }
.debt path { fill: none; stroke: var(--accent); stroke-width: 3.5; stroke-linecap: round; stroke-linejoin: round; }
.debt circle { fill: #ffe9a3; stroke: #a9791b; stroke-width: 2; }
