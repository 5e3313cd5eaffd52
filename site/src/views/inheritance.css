.inheritance { --icon: 22px; display: grid; grid-template-columns: repeat(auto-fit, minmax(min(17rem, 100%), 1fr)); gap: 10px 20px; font-size: 0.85rem; line-height: 1.25; }
.starting-trust { grid-column: 1 / -1; }
h4 { margin: 0 0 6px; padding-bottom: 2px; border-bottom: 2px dotted #e2d2b8; font-family: var(--font-heading); font-size: 0.95rem; }

ul { display: flex; flex-wrap: wrap; gap: 4px; margin: 0; padding: 0; list-style: none; }
li { margin: 0; }

.dreads { --cameo: 34px; display: flex; align-items: center; gap: 6px; margin-top: 6px; }
.dreads li { display: flex; align-items: center; gap: 3px; padding: 2px 8px 2px 4px; border-radius: 99px; background: var(--tint); white-space: nowrap; }
.dreads .new { outline: 2px solid #4d3d66; outline-offset: -1px; padding-right: 4px; }
.new b { padding: 1px 6px; border-radius: 99px; background: #4d3d66; color: #fff; font-size: 0.75rem; }
.dreads .fearless { background: none; font-style: italic; }

.debts { flex-flow: column nowrap; gap: 2px; }
.debts li { display: flex; align-items: center; gap: 6px; overflow-wrap: anywhere; }

.levels li { padding: 3px 10px; border-radius: 99px; background: #f6e6c4; font-size: 0.85rem; line-height: 1.25; white-space: nowrap; }
.levels i { color: var(--good); }
