.head { transform-origin: 0 45px; transition: rotate 0.4s, transform 0.6s; }
.head[data-expression="asleep"] { transform: translateY(12px) rotate(-9deg); }
.tail { transform-origin: 90px -26px; }

@media (prefers-reduced-motion: no-preference) {
  .head { animation: bob 2.2s var(--offset) ease-in-out infinite alternate; }
  .head[data-expression="scared"] { animation: tremble 0.09s infinite alternate; }
  .tail { animation: swish 1.7s ease-in-out infinite alternate; }
  .feathers { animation: swish var(--wingbeat, 2.6s) ease-in-out infinite alternate; }
}

@keyframes bob { to { translate: 0 5px; } }
@keyframes tremble { to { translate: 1.5px 0; } }
@keyframes swish { from { rotate: -6deg; } to { rotate: 8deg; } }
