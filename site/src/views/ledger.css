.ledger { display: grid; align-content: start; gap: 7px }
p { margin: 0; color: var(--muted-foreground); font-size: 0.875rem }
.bar { display: flex; height: 8px; overflow: hidden; border-radius: 4px }
.paid { background: var(--rebound) }
.owed { background: repeating-linear-gradient(135deg, var(--rebound) 0 2px, #ff8a4c33 2px 4px) }
.net { background: var(--eased) }

dl { display: grid; grid-template-columns: 1fr auto; gap: 0; margin: 0; font-size: 0.875rem }
dt { font-size: inherit; color: var(--muted-foreground); font-weight: 400 }
dd { margin: 0; text-align: end }
dt i { display: inline-block; width: 9px; height: 9px; margin-inline-end: 6px; border-radius: 2px }
.total { color: var(--eased); font-weight: 650 }
