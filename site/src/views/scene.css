.shadow { fill: var(--ink); opacity: 0.14; }
