.shadow { fill: var(--ink); opacity: 0.14; }

[data-side="-1"] { --side: -1; }
[data-side="0"] { --side: 0; }
[data-side="1"] { --side: 1; }

.offer { translate: calc(500px + var(--side) * 250px) 462px; transition: translate 0.3s, opacity 0.5s; }
.offer[data-side="0"] { translate: 500px 500px; }
.offer.lost { opacity: 0.45; }

.prize { scale: 1.15; }
[data-side="0"] > .prize { scale: 0.95; }

.backer { translate: 0 66px; }
[data-side="0"] > .backer { translate: 100px 28px; }
.backer circle { fill: var(--tint); stroke-width: 2.5; }

/* The winner is carried back to the middle, to be swallowed, played with or slept in. */
.offer.won { translate: 500px 466px; transition: translate 0.7s 0.7s; }
.won > .backer { translate: 0 66px; }
.won > .prize { transition: scale 0.6s 1.2s, translate 0.6s 1.2s; }
.won.food > .prize { scale: 0; translate: 0 -84px; }
.won.bed > .prize { --outline: 1.5; scale: 2.9 1.9; translate: 0 -62px; }

.flying { --wingbeat: 0.3s; }
.flying .shadow { display: none; }

@media (prefers-reduced-motion: no-preference) {
  .flying .body { animation: hop 0.9s ease-in-out infinite alternate; }
  .fetching { animation: fetch 1.4s ease-in-out; }
  .fetching .body { animation: hop 0.175s 8 alternate; }
  .body.playing, .won.game > .prize { animation: hop 0.3s ease-out infinite alternate; }
}

@media (prefers-reduced-motion: reduce) {
  .offer, .offer.won, .won > .prize { transition: none; }
}

@keyframes fetch { 50% { translate: calc(var(--side) * 190px) 14px; } }
@keyframes hop { to { translate: 0 -14px; } }
