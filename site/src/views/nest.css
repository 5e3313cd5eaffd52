.nest { display: grid; gap: 12px; width: min(100%, max(44rem, (100dvh - 240px) * 1.786)); margin: 0 auto; }

form { display: flex; flex-flow: row wrap; align-items: end; gap: 12px 16px; max-width: none; }
form > div { flex: 10 1 26rem; }
h2 { margin-bottom: 6px; font-size: 1.3rem; }
label { flex: 1 1 10rem; }
.second-thoughts { flex-basis: 100%; font-weight: 700; }
button { align-self: end; }

@media (prefers-reduced-motion: no-preference) {
  .egg { animation: rock 1.6s ease-in-out infinite alternate; }
}

@keyframes rock { from { rotate: -3deg; } to { rotate: 3deg; } }
