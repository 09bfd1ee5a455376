.group { width: min(620px, 100vw - 16px); max-width: none; background: var(--panel) }
.group :global(header) { align-items: start }
h2, hgroup p { margin: 0 }
.terms, figure { margin: 12px 0 }
figcaption { margin-bottom: 6px; font-size: 0.87rem; color: var(--muted-foreground) }

.warmth { position: relative; height: 150px; background: #ffffff06 }
svg { position: absolute; inset: 0; width: 100%; height: 100% }

polyline {
  fill: none;
  stroke: var(--demand);
  stroke-width: 1.3;
  opacity: 0.7;
  vector-effect: non-scaling-stroke;
}

.limit {
  position: absolute;
  inset-inline: 0;
  padding: 2px 6px;
  border-top: 1px dashed var(--short);
  font-size: 0.8rem;
  color: var(--short);
}

.now { position: absolute; inset-block: 0; border-left: 1px solid #ffc15e66 }
.calls { outline: none }
.calls:empty { display: none }
.calls li { flex-wrap: wrap }
.calls li > div { flex: 1 0 10em }
.calls .release { display: flex; flex: none; flex-direction: row; align-items: center; gap: 8px }
.release select { width: auto }
form { display: grid; grid-template-columns: 1fr 1fr auto; align-items: end; gap: 8px }
form button { align-self: end }
