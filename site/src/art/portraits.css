.cameo { width: var(--cameo, 2rem); height: var(--cameo, 2rem); flex: none; }
.cameo .ink { stroke-width: 5; }

.tongue { transform-origin: 0 25px; }

@media (prefers-reduced-motion: no-preference) {
  .tongue { animation: flick 3.2s infinite; }
}

@keyframes flick { 0%, 30%, 100% { scale: 1 1; } 8% { scale: 1 0.6; } 36%, 94% { scale: 0.2 0; } }
