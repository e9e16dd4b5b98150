.spoiler { display: grid; gap: 0.3rem; padding: 0.65rem 0.85rem; border: 1px solid var(--border); border-radius: var(--radius); background: var(--card) }
h4 { display: flex; flex-wrap: wrap; gap: 0 0.5rem; align-items: baseline; margin: 0 }
h4 button { color: var(--bad); font-weight: 650 }
h4 small { color: var(--muted-foreground); font-weight: 400 }
.faults { margin: 0; padding: 0; list-style: none }
