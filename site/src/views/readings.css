.readings {
  display: grid;
  grid-template-columns: repeat(auto-fit, minmax(min(420px, 100%), 1fr));
  gap: 12px 36px;
}

figure { display: grid; grid-template-rows: auto minmax(200px, 1fr) auto; margin: 0; padding-inline-start: 32px }
figcaption { margin: 0 0 18px -32px; font-size: inherit; color: inherit }
p { margin: 0 0 4px }
.picture { position: relative; background: #ffffff06 }

.picture span {
  position: absolute;
  right: calc(100% + 8px);
  translate: 0 -50%;
  font-size: 0.8rem;
  color: var(--muted-foreground);
}

svg { position: absolute; inset: 0; width: 100%; height: 100% }
.measured { fill: var(--demand); opacity: 0.25 }
.estimated { fill: var(--estimate); opacity: 0.8 }
.total { fill: none; stroke: var(--demand); stroke-width: 2.5; vector-effect: non-scaling-stroke }
