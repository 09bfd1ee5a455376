.power { display: grid; align-content: start; gap: 8px; outline: none }
header { display: flex; justify-content: space-between; align-items: center; gap: 8px }
.totals { display: grid; grid-template-columns: 1.15fr 1fr 1fr; gap: 8px; margin: 0 }
.totals dt { font-size: 0.8rem; font-weight: 400; color: var(--muted-foreground) }
.totals dd { margin: 0; font-size: 1.05rem; font-weight: 650; white-space: nowrap }
