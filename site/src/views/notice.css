.notice { margin-bottom: 10px; padding-block: 8px; border-color: var(--bad); background: #ffe0dc; font-weight: 600; text-align: center; }
