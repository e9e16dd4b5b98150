.spoiler { display: grid; gap: 0.3rem; padding: 0.65rem 0.85rem; border: 1px solid var(--border); border-radius: var(--radius); background: var(--card) }
h4 { display: flex; flex-wrap: wrap; gap: 0 0.5rem; align-items: baseline; margin: 0 }
h4 button { color: var(--bad); font-weight: 650 }
h4 small { color: var(--muted-foreground); font-weight: 400 }
.faults { margin: 0; padding: 0; list-style: none }

.offer { display: flex; gap: 0.75rem; align-items: center; padding-top: 0.3rem; border-top: 1px solid var(--border) }
.offer p { display: flex; flex: 1; flex-wrap: wrap; gap: 0 0.6rem; align-items: baseline }
.plan ol { margin: 0.2rem 0 0; padding-inline-start: 1.3rem; font-size: 0.8rem }
