@import "stet/look";

@palette { color: #2dd4bf; gray: cool }

/* Each color has one meaning, on the chart and everywhere else. */
:root {
  --demand: #ffc15e;
  --supply: #e8edf5;
  --alone: #9aa7bd;
  --eased: #3ddbc6;
  --rebound: #ff8a4c;
  --short: #ff6470;
  --estimate: #b9a2ff;
  --ordered: #62b0ff;
  --rushed: #d3ec62;
  --panel: #141a24;
  --line: #ffffff17;
  --font-size: 14px;
  --radius: 8px;
  background: #0b0f16;
}

body {
  background: #0b0f16;
  font-variant-numeric: tabular-nums;
}

.panel {
  --background: var(--panel);
  background: var(--panel);
  border: 1px solid var(--line);
  border-radius: 12px;
  padding: 14px 16px;
  min-width: 0;
}

.eyebrow {
  font-size: 0.75rem;
  font-weight: 600;
  letter-spacing: 0.07em;
  text-transform: uppercase;
  color: var(--muted-foreground);
  margin: 0;
}

.staggered { --offer: var(--eased) }
.at_once { --offer: #ff7ad1 }

.easing { color: var(--eased) }
.rebounding { color: var(--rebound) }
.resumed { color: var(--short) }

.is-short { color: var(--short) }
.is-tight { color: var(--demand) }
.is-safe { color: var(--eased) }
.is-estimate { color: var(--estimate) }

@media (prefers-reduced-motion: reduce) {
  *, ::before, ::after { animation: none !important; transition: none !important }
}
