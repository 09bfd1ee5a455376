/* It hangs from the top, so that its buttons stay put when a refusal makes it taller. */
.buy { width: min(700px, 100vw - 16px); max-width: none; margin-top: min(8vh, 60px); max-height: 88dvh; background: var(--panel) }
h2 { margin: 0 }
h3 { margin: 16px 0 0; padding-top: 12px; border-top: 1px solid var(--line); font-size: 0.95rem }
p { margin: 6px 0 10px }
.row { margin-top: 8px }
.orders { display: grid; grid-template-columns: repeat(auto-fill, minmax(8.3rem, 1fr)); gap: 10px; margin-top: 8px }
.order small { display: block; font-size: 0.8rem; line-height: 1.35 }
.order label { margin-bottom: 3px }
.order small:not([class]) { color: var(--muted-foreground) }
.firm { font-weight: 600 }
