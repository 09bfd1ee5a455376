.report { display: grid; grid-template-rows: auto auto auto 1fr; gap: 10px }
h2 { margin: 0; font-size: 1.3rem; line-height: 1.2 }
p { margin: 0; color: var(--muted-foreground) }
.sides { display: grid; grid-template-columns: 1fr 1fr; gap: 6px }
.side { display: grid; align-content: start; padding: 9px 10px; border-radius: 8px; background: #ffffff0b }
.side b { font-size: 1.5rem; line-height: 1.3 }
.side span { font-size: 0.82rem }
.side small { font-size: 0.82rem; color: var(--muted-foreground) }
.sides:last-child { align-self: end }
