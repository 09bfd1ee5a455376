.trouble { display: grid; align-content: start; gap: 7px }
.pair, .generators { display: grid; grid-auto-flow: column; grid-auto-columns: 1fr; gap: 6px }
button { padding-inline: 4px; min-width: 0 }

.generator {
  display: grid;
  grid-template-columns: 1fr;
  gap: 0;
  height: auto;
  padding-block: 5px;
  font-size: 0.8rem;
  line-height: 1.25;
}

.generator small { font-size: 0.74rem; font-weight: 400; color: var(--muted-foreground) }
.lost { background: #ff647026; box-shadow: inset 0 0 0 1px var(--short) }
.radio[aria-pressed="true"] { background: #b9a2ff2b; box-shadow: inset 0 0 0 1px var(--estimate) }
