aside { display: grid; grid-template-columns: repeat(auto-fit, minmax(min(17rem, 100%), 1fr)); gap: 12px 28px; align-content: space-between; }

.pair { --cameo: 38px; display: grid; grid-template-columns: auto 1fr auto; align-items: center; gap: 6px; margin-bottom: 6px; }
.pair p { display: flex; gap: 6px; font-size: 0.85rem; }
.pair i { color: var(--good); }
.pair b { margin-left: auto; }

.bar { position: relative; height: 14px; overflow: hidden; border: 2px solid var(--ink); border-radius: 7px; background: #fff; }
.bar span { position: absolute; inset-block: 0; width: 2px; background: var(--ink); }
.fill { height: 100%; background: #f08a9b; transition: width 0.8s; }
.fill.high { background: #f4c84f; }

.queue { display: grid; grid-template-columns: repeat(3, 1fr); gap: 2px; margin: 0; padding: 0; list-style: none; }
.queue li { display: flex; align-items: center; gap: 2px; margin: 0; padding: 3px 1px; border: 2px solid transparent; border-radius: 10px; font-size: 0.75rem; line-height: 1.2; white-space: nowrap; }
.queue .marked { border-color: var(--accent); background: var(--tint); }
.queue b { display: block; font-size: 0.85rem; }
.queue i { display: block; }
.queue .asleep, .queue .scared { color: #655a5e; }

.slots { --icon: 80%; display: grid; grid-template-columns: repeat(6, minmax(0, 3.2rem)); gap: 6px; }
.slots span { display: grid; place-items: center; aspect-ratio: 1; border-radius: 50%; background: #f6e6c4; }
