/* The newest lines push the oldest out of the top. */
.talks { display: flex; flex-direction: column; justify-content: end; max-height: 128px; overflow: hidden; font-size: 1rem; }
.talks p { display: flex; align-items: center; gap: 8px; line-height: 1.2; overflow-wrap: anywhere; }
b { color: var(--accent); }
