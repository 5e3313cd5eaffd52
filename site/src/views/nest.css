.nest { display: grid; gap: 12px; width: min(100%, max(44rem, (100dvh - 240px) * 1.786)); margin: 0 auto; }

form { display: flex; flex-flow: row wrap; align-items: end; gap: 12px 16px; max-width: none; }
form > div { flex: 10 1 26rem; }
h2 { margin-bottom: 6px; font-size: 1.3rem; }
label { flex: 1 1 10rem; }
.second-thoughts { flex-basis: 100%; font-weight: 700; }
.second-thoughts, .second-thoughts button { overflow-wrap: anywhere; white-space: normal; }
button { align-self: end; }

/* With two eggs, the meadow makes room for what the heir inherits. */
.two-eggs { width: min(100%, 62rem); }
.two-eggs .scene { aspect-ratio: 1000 / 300; }

.choice { display: flex; flex-direction: column; align-self: stretch; gap: 8px; min-width: 0; padding: 10px 12px; border: 2px solid #e2d2b8; border-radius: 14px; background: #fff; }
.choice h3 { font-size: 1.15rem; overflow-wrap: anywhere; }
.heir { flex: 10 1 38rem; border-color: #d9b24a; }
.choice header { display: flex; flex-wrap: wrap; align-items: center; justify-content: space-between; gap: 8px 12px; margin-bottom: 4px; }
.wild { flex: 1 1 12rem; }
.wild button { min-height: 44px; border: 2px solid var(--ink); background: #fff8ea; box-shadow: 0 3px 0 var(--ink); font-size: 1rem; font-weight: 700; }

@media (max-width: 640px) {
  .two-eggs .scene { aspect-ratio: 640 / 310; }
  .two-eggs .scene > svg { left: -28%; width: 156%; height: 100%; }
}

@media (prefers-reduced-motion: no-preference) {
  .egg { animation: rock 1.6s ease-in-out infinite alternate; }
}

@keyframes rock { from { rotate: -3deg; } to { rotate: 3deg; } }
