.cards { display: grid; grid-template-columns: repeat(4, minmax(0, 1fr)); gap: 10px; }

.temptation {
  --icon: 44px;
  position: relative; display: grid; grid-template-columns: auto 1fr; align-items: center; gap: 4px 8px;
  padding: 6px; border: 2px solid #e2d2b8; border-radius: 14px; background: #fff; text-align: left;
  transition: translate 0.15s, border-color 0.15s, box-shadow 0.15s;
}
.temptation:enabled:hover { border-color: #a8927a; }
.temptation:enabled[aria-pressed="true"] { border-color: var(--ink); background: #fff3cf; box-shadow: 0 4px 0 var(--ink); translate: 0 -3px; }

.place {
  position: absolute; top: -9px; right: -7px; width: 24px; border-radius: 50%;
  background: var(--ink); color: #fff; font-weight: 700; line-height: 24px; text-align: center;
}

.words { display: grid; line-height: 1.25; }
.words b { font-size: 1rem; }
.words small { color: #6b5860; font-size: 0.8rem; }
.words strong { color: var(--bad); }

.feelings { display: grid; grid-column: 1 / -1; grid-template-columns: repeat(3, 1fr); gap: 3px; }
.feeling { --cameo: 32px; display: grid; justify-items: center; padding-bottom: 2px; border-radius: 8px; font-size: 0.75rem; line-height: 1.2; }
.loves { background: #ffd9df; color: #a31f3c; font-weight: 700; }
.likes { background: #e0f3d8; color: var(--good); }
.dislikes { background: #efebe6; color: #655a5e; }
.fears { background: #4d3d66; color: #fff; font-weight: 700; }
.asleep { background: none; color: #655a5e; font-style: italic; font-weight: 400; }

@media (max-width: 700px) {
  .cards { grid-template-columns: repeat(2, minmax(0, 1fr)); }
}
