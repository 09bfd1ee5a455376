.chart {
  flex: auto;
  display: flex;
  flex-direction: column;
  min-height: 0;
  padding-inline: var(--gutter-start) var(--gutter-end);
}

.plot {
  position: relative;
  flex: auto;
  height: clamp(220px, 100vh - 640px, 460px);
}

svg {
  position: absolute;
  inset: 0;
  width: 100%;
  height: 100%;
}

polyline {
  fill: none;
  stroke-linejoin: round;
  vector-effect: non-scaling-stroke;
}

polyline.metered { stroke: var(--demand); stroke-width: 3 }
polyline.forecast { stroke: var(--demand); stroke-width: 2; stroke-dasharray: 6 4 }
polyline.morning { stroke: #71809a; stroke-width: 1.5; stroke-dasharray: 1 4; stroke-linecap: round }
polyline.supply { stroke: var(--supply); stroke-width: 1.5 }
polyline.bought { stroke: var(--ordered); stroke-width: 1.5 }
polyline.alone { stroke: var(--alone); stroke-width: 1.5 }
polyline.offered { stroke: var(--offer); stroke-width: 2.5 }
polygon.eased { fill: var(--eased); opacity: 0.3 }
polygon.rebound { fill: var(--rebound); opacity: 0.4 }
polygon.ordered { fill: var(--ordered); opacity: 0.3 }
polygon.rushed { fill: var(--rushed); opacity: 0.3 }
polygon.reserve { fill: #ffffff14 }
polygon.range { fill: #ffc15e1c }
polygon.shortfall { fill: var(--short); opacity: 0.8 }

.tick {
  position: absolute;
  inset-inline: 0;
  border-top: 1px solid #ffffff0d;
}

.tick span {
  position: absolute;
  right: calc(100% + 8px);
  translate: 0 -55%;
}

.tick span, .hours, .legend {
  font-size: 0.8rem;
  color: var(--muted-foreground);
}

.future {
  position: absolute;
  inset-block: 0;
  right: 0;
  border-left: 1px solid #ffc15e99;
  background: #ffffff05;
}

.storm-band {
  position: absolute;
  inset-block: 0;
  padding-top: 3px;
  background: repeating-linear-gradient(105deg, #6ea8ff24 0 1px, #6ea8ff0d 1px 7px);
  color: #9cc3ff;
  font-size: 0.8rem;
  text-align: center;
}

.gap {
  position: absolute;
  bottom: 0;
  width: 0.75%;
  translate: -50%;
  background: var(--estimate);
}

.supply-label {
  position: absolute;
  left: calc(100% + 8px);
  translate: 0 -50%;
  font-size: 0.8rem;
  line-height: 1.2;
}

.supply-label b { white-space: nowrap }

.zoom { position: absolute; top: 4px; left: 4px }

.hours { position: relative; flex: none; height: 22px }
.hours span { position: absolute; top: 3px; translate: -50%; white-space: nowrap }

.legend {
  position: relative;
  display: flex;
  flex-wrap: wrap;
  gap: 2px 14px;
  margin: 0 calc(-1 * var(--gutter-end)) 10px 0;
  padding: 0;
  list-style: none;
}

.legend li { display: flex; align-items: center; gap: 5px; margin: 0 }
.legend .unit { position: absolute; right: calc(100% + 8px); bottom: 0 }
.key { width: 16px }
.key.metered { border-top: 3px solid var(--demand) }
.key.forecast { border-top: 2px dashed var(--demand); box-shadow: 0 -1px 0 3px #ffc15e1c }
.key.morning { border-top: 2px dotted #71809a }
.key.offered { border-top: 3px solid var(--offer) }
.key.alone { border-top: 2px solid var(--alone) }
.legend .supply-key { display: none }
.key.supply { border-top: 2px solid var(--supply) }
.key.reserve { height: 10px; background: #ffffff24 }
.key.bought { height: 9px; border-top: 2px solid var(--ordered); background: color-mix(in srgb, var(--ordered) 30%, transparent) }
.key.eased { width: 10px; height: 10px; background: var(--eased); opacity: 0.5 }
.key.rebound { width: 10px; height: 10px; background: var(--rebound); opacity: 0.6 }
.key.estimated { width: 5px; height: 10px; background: var(--estimate) }

@media (max-width: 700px) {
  .plot { height: 260px }

  /* There's no margin for a label at the end of the line, so the legend names it. */
  .supply-label { display: none }
  .legend .supply-key { display: flex; color: var(--supply) }
  .hours { font-size: 0.72rem }
}
