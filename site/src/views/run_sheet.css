.run-sheet { display: grid; gap: 4px; padding-top: 9px; border-top: 1px solid var(--line) }
p, time { margin: 0; color: var(--muted-foreground) }
ol { margin: 0; padding: 0; list-style: none }
li { display: grid; grid-template-columns: 4.4em 4.2em 1fr; gap: 8px; margin: 0 }
.start { color: var(--eased) }
.release { color: var(--rebound) }
