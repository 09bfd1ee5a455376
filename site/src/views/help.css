.help { width: min(620px, 100vw - 16px); max-width: none; background: var(--panel) }
header { display: flex; justify-content: space-between; align-items: center; gap: 12px }
h2 { margin: 0 }
h3 { margin: 14px 0 4px; font-size: 0.95rem }
p, ul { margin: 4px 0 }
li { margin: 0 }
