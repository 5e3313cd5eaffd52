.lid { fill: var(--coat); }

@media (prefers-reduced-motion: no-preference) {
  .open-eye { animation: blink 5s var(--offset, 0s) infinite; }
  .talking { animation: talk 0.16s 8 alternate; }
  .aura { animation: hover 1.1s ease-in-out infinite alternate; }
}

@keyframes blink { 0%, 95%, 100% { scale: 1 1; } 97.5% { scale: 1 0.1; } }
@keyframes talk { to { scale: 0.85 0.3; } }
@keyframes hover { to { translate: 0 -6px; } }
