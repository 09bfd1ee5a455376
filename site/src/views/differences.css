.changes { display: grid; gap: 3px }
ul { display: grid; grid-template-columns: auto auto 1fr; gap: 1px 8px; margin: 0; padding: 0; list-style: none }
li { display: grid; grid-column: 1 / -1; grid-template-columns: subgrid; margin: 0; font-size: 0.82rem }
.new { color: var(--eased) }
.canceled { color: var(--short) }
