/* The bubbles rise as the chimera grows. One that's too tall for the sky, as when it names an
   ancestor, hangs lower instead of being cut off. */
.bubbles {
  position: absolute; inset: 1cqw 11% calc(73% + var(--growth) * 7%);
  display: grid; grid-template: "goat lion snake" 100% / minmax(0, 1fr) minmax(0, 1fr) minmax(0, 1fr); gap: 1.2cqw; align-items: safe end;
}

.bubble {
  position: relative; max-width: calc(100% + 4px); margin: 0; padding: 0.5em 0.75em;
  border: 2px solid var(--ink); border-radius: 1em; background: var(--tint);
  font-size: max(12px, 1.9cqw); font-weight: 600; line-height: 1.25; text-align: center; text-wrap: balance; overflow-wrap: break-word;
  transform-origin: var(--tail) 120%;
}

.bubble::after {
  content: ""; position: absolute; top: 100%; left: var(--tail); width: 14px; height: 14px;
  border: solid var(--ink); border-width: 0 2px 2px 0; background: inherit;
  transform: translate(-50%, -6px) skewX(var(--lean)) rotate(45deg);
}

.goat { --tail: 78%; --lean: 24deg; grid-area: goat; justify-self: end; }
.lion { --tail: 50%; --lean: 0deg; grid-area: lion; justify-self: center; bottom: 1cqw; }
.snake { --tail: 22%; --lean: -24deg; grid-area: snake; justify-self: start; }

@media (max-width: 640px) {
  .bubbles { inset: 1cqw 4px calc(65% + var(--growth) * 6%); }
  .bubble { padding: 0.45em 0.4em; }
}
