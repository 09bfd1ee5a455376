.report { display: flex; flex-direction: column; gap: 10px }
h2 { margin: 0; font-size: 1.3rem; line-height: 1.2 }
p { margin: 0; color: var(--muted-foreground) }
.bought { color: inherit }
.late { font-size: 0.875rem }
.sides { display: grid; grid-template-columns: 1fr 1fr; gap: 6px }
.side { display: grid; align-content: start; padding: 9px 10px; border-radius: 8px; background: #ffffff0b }
.side b { font-size: 1.5rem; line-height: 1.3 }
.side > span { font-size: 0.82rem }
.shown { display: grid; gap: 3px; margin-top: 7px; padding-top: 6px; border-top: 1px solid var(--line) }
.shown h4, .shown small { margin: 0; font-size: 0.75rem; line-height: 1.3; color: var(--muted-foreground) }
.shown span { display: block }
.sides:last-child { margin-top: auto }
