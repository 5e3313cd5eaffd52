.meadow {
  --zenith: #86c8ee; --horizon: #e2f4f4; --sun: #ffe27a; --sun-at: 850px 90px;
  --mountains: #aac6db; --hills: #94c48c; --grass: #aed581; --clearing: #cbe49c;
  --trees: #548f68; --marble: #fffaf0;
}
.breakfast { --zenith: #a9d6ee; --horizon: #ffe8c4; --sun-at: 176px 250px; --mountains: #cdbfd8; }
.supper {
  --zenith: #b592cf; --horizon: #ffc088; --sun: #ff8f5a; --sun-at: 836px 280px;
  --mountains: #b988a6; --hills: #96a570; --grass: #b5bd72; --clearing: #d6d08c;
  --trees: #5a7455; --marble: #ffe6d0;
}
.bedtime {
  --zenith: #1d2150; --horizon: #55549a; --sun: #f6f2d8; --sun-at: 880px 100px;
  --mountains: #3d4079; --hills: #36566c; --grass: #466f72; --clearing: #668f88;
  --trees: #243e52; --marble: #9ea3cf;
}

.meadow * { transition: fill 1s, stroke 1s, stop-color 1s, opacity 1s, translate 1.4s; }

.zenith { stop-color: var(--zenith); }
.horizon { stop-color: var(--horizon); }
.sun { fill: var(--sun); translate: var(--sun-at); }
.stars { fill: #fff; opacity: 0; }
.clouds { fill: #fff; opacity: 0.75; }
.bedtime .stars { opacity: 0.85; }
.bedtime .clouds { opacity: 0.08; }
.mountains { fill: var(--mountains); }
.hills { fill: var(--hills); }
.temple, .flower { fill: var(--marble); }
.cypresses { fill: var(--trees); }
.grass { fill: var(--grass); }
.clearing { fill: var(--clearing); }
.tuft { stroke: var(--trees); stroke-width: 2.5; stroke-linecap: round; }
.far-below { translate: 0 165px; }
