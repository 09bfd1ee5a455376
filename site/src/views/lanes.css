.heading {
  display: flex;
  flex-wrap: wrap;
  align-items: center;
  gap: 0 12px;
  margin: 2px 0 5px;
  font-size: 0.87rem;
}

.hint { flex: 1; margin: 0; min-width: 14em; color: var(--muted-foreground) }
.stopped { color: var(--demand); font-weight: 600 }
.heading button { font-size: inherit; min-height: 0 }

/* No group can be called in the morning or late at night, so its name and its tally sit there. */
.lane-row {
  position: relative;
  padding-inline: var(--gutter-start) var(--gutter-end);
  border-top: 1px solid #ffffff0d;
}

.lane { position: relative; height: 24px; user-select: none; touch-action: pan-y }
.lane > div { position: absolute; inset-block: 2px; border-radius: 4px }
.lane > svg { position: absolute; inset: 2px 0; width: 100%; height: calc(100% - 4px); pointer-events: none }
.window { background: #ffffff14; cursor: crosshair }
.rebound { fill: var(--rebound) }

.call, .offered {
  container-type: inline-size;
  font-size: 0.75rem;
  font-weight: 600;
  line-height: 20px;
  text-align: center;
  white-space: nowrap;
}

/* A label that wouldn't fit is left to screen readers. */
@container (width < 54px) {
  span { font-size: 0 }
}

.call { background: color-mix(in srgb, var(--eased) 82%, transparent); color: #032b26; cursor: grab }

.replaced { opacity: 0.75 }

.call::before, .call::after {
  content: "";
  position: absolute;
  inset-block: 0;
  width: 8px;
  cursor: ew-resize;
}

.call::before { left: 0 }
.call::after { right: 0 }

.offered {
  outline: 1.5px dashed var(--offer);
  outline-offset: -1px;
  background: color-mix(in srgb, var(--offer) 12%, transparent);
  color: var(--offer);
  pointer-events: none;
}

.lane > .past {
  inset-block: -1px 0;
  border-right: 1px solid #ffc15e99;
  border-radius: 0;
  background: color-mix(in srgb, var(--panel) 22%, transparent);
  pointer-events: none;
}

.name, .usage { position: absolute; top: 0; line-height: 24px }

.name {
  left: 0;
  width: auto;
  min-height: 0;
  padding: 0;
  font-weight: 600;
  text-decoration: underline dotted #ffffff55;
  text-underline-offset: 3px;
}

.name:hover { color: var(--eased) }
.usage { right: 0; margin-top: -1px; line-height: 25px; background: var(--panel); font-size: 0.8rem; pointer-events: none }
.unused { color: var(--muted-foreground) }

@media (max-width: 700px) {
  .heading h2 { margin-inline-end: auto }
  .hint { order: 1; flex-basis: 100% }
  .usage { display: none }
  .lane { height: 32px }
  .name { line-height: 32px; font-size: 0.85rem }
  .call, .offered { line-height: 28px }
}
