.result { --icon: clamp(44px, 7vw, 92px); display: flex; gap: 16px; padding: 6px 8px 0; font-size: 1rem; }
h2 { margin-bottom: 8px; font-size: 1.25rem; }
.result p { margin-bottom: 4px; }

.notes { display: grid; gap: 4px; margin: 0; padding: 0; list-style: none; overflow-wrap: anywhere; }
.notes b { padding: 1px 8px; border-radius: 99px; font-size: 0.85em; white-space: nowrap; }
.gain { background: #e0f3d8; color: var(--good); }
.loss { background: #ffe0dc; color: var(--bad); }
