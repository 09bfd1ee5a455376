.power { display: grid; align-content: start; gap: 8px; outline: none }
header { display: flex; justify-content: space-between; align-items: center; gap: 8px }
.totals { display: grid; grid-template-columns: 1.15fr 1fr 1fr; gap: 8px; margin: 0 }
.totals dt { font-size: 0.8rem; font-weight: 400; color: var(--muted-foreground) }
.totals dd { margin: 0; font-size: 1.05rem; font-weight: 650; white-space: nowrap }
.switch { font-weight: 400 }
.buying-advice { display: grid; gap: 5px; padding-top: 9px; border-top: 1px solid var(--line) }
ul { margin: 0; padding: 0; list-style: none }
li { display: flex; justify-content: space-between; gap: 8px; margin: 0 }
li, p { font-size: 0.875rem }
p { margin: 0 0 2px }
.ordered { color: var(--ordered) }
.rushed { color: var(--rushed) }
