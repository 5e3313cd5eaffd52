.epilogue { padding: 6px 8px 0; font-size: 1rem; }
h2 { margin-bottom: 6px; font-size: 1.5rem; overflow-wrap: anywhere; }
footer { flex-wrap: wrap; }

dl { display: flex; flex: 1 1 20rem; flex-wrap: wrap; gap: 6px var(--figure-gap, 24px); margin: 0 8px; }
dl div { display: flex; flex-direction: column-reverse; }
dt { font-size: 0.8rem; }
dd { margin: 0; font-size: var(--figure, 1.4rem); font-weight: 700; line-height: 1.2; }
