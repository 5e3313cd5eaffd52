.notice { margin-bottom: 10px; border: 2px solid var(--bad); font-weight: 600; }
