svg { display: block; width: 100%; max-width: 22rem; margin: 0 auto; }
text { fill: var(--ink); font-size: 12.5px; text-anchor: middle; }
.square { fill: #6b5860; font-size: 14px; font-style: italic; }
.debt path { fill: none; stroke: var(--accent); stroke-width: 3.5; stroke-linecap: round; stroke-linejoin: round; }
.debt circle { fill: #ffe9a3; stroke: #a9791b; stroke-width: 2; }
.inherited circle { fill: #e4e9f2; stroke: #4d5a78; stroke-dasharray: 4 2.8; }

/* Each line begins with a silver coin, as a key to those above. */
.legend { position: relative; margin-top: 3px; padding-left: 20px; font-size: 0.8rem; line-height: 1.25; overflow-wrap: anywhere; }
.legend::before { content: ""; position: absolute; top: 1px; left: 0; width: 14px; height: 14px; border: 2px dashed #4d5a78; border-radius: 50%; background: #e4e9f2; }
