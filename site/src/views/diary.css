.entry { --icon: 48px; display: grid; grid-template-columns: var(--icon) 1fr; gap: 14px; padding-top: 12px; border-top: 2px dotted #e2d2b8; }
.entry > div { display: grid; grid-column: 2; gap: 3px; }
h3 { font-size: 1rem; }
.preface { display: grid; gap: 8px; padding: 10px 12px; border: 2px solid #d9b24a; border-radius: 14px; background: #fff; overflow-wrap: anywhere; }
