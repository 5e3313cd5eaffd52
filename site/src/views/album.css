.kinds { font-weight: 700; }
.adults { outline: none; }

.keepsake { display: grid; grid-template: "picture header" auto "picture facts" 1fr / 12.5rem minmax(0, 1fr); gap: 8px 14px; padding: 12px 0; border-top: 2px dotted #e2d2b8; }
.picture { grid-area: picture; width: 100%; border: 2px solid var(--ink); border-radius: 12px; background: linear-gradient(#86c8ee, #e2f4f4); }
.facts { --figure: 1.1rem; --figure-gap: 14px; display: grid; grid-area: facts; align-content: start; gap: 8px; }

header { display: flex; grid-area: header; flex-wrap: nowrap; align-items: start; justify-content: space-between; gap: 6px 10px; overflow-wrap: anywhere; }
.actions { display: flex; flex: none; gap: 6px; }
h3 { font-size: 1.1rem; line-height: 1.2; }
h4 { margin: 0 0 2px 8px; color: #6b5860; font-family: inherit; font-size: 0.8rem; font-weight: 400; }

@media (max-width: 640px) {
  .keepsake { grid-template: "picture header" "facts facts" / 42% minmax(0, 1fr); column-gap: 10px; }
  header { flex-direction: column; }
  h3 { font-size: 1rem; }
}
