.probe { position: absolute; inset: 0; cursor: crosshair; touch-action: pan-y }
.rule { position: absolute; inset-block: 0; border-left: 1px solid #ffffff80; pointer-events: none }

.readout {
  position: absolute;
  z-index: 1;
  bottom: 8px;
  left: 8px;
  display: grid;
  padding: 7px 10px;
  border: 1px solid #ffffff2b;
  border-radius: 8px;
  background: #0b0f16ee;
  font-size: 0.8rem;
  line-height: 1.35;
  white-space: nowrap;
}

.flipped { left: auto; right: 8px }
small { margin-bottom: 3px; color: var(--muted-foreground); font-size: 0.75rem }
dl { display: grid; grid-template-columns: 1fr auto; gap: 0 12px; margin: 0 }
dt { font-size: inherit; font-weight: 400; color: var(--muted-foreground) }
dd { margin: 0; text-align: end }
