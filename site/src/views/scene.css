.scene {
  --ground: 76px;
  position: relative;
  display: grid;
  grid-template-columns: 282px minmax(0, 1fr);
  grid-template-rows: 70px var(--ground);
  overflow: hidden;
  border: 1px solid var(--line);
  border-radius: 12px;
  background: #1b1720;
}

.controls {
  position: relative;
  grid-row: 1 / -1;
  display: grid;
  padding: 15px 0 19px 16px;
}

.weather {
  position: relative;
  justify-self: end;
  display: grid;
  align-content: start;
  justify-items: end;
  margin: 9px 16px 0 0;
  line-height: 1.1;
  text-shadow: 0 1px 6px #000a;
}

.weather b { font-size: 1.8rem }

.blocks {
  position: relative;
  display: grid;
  grid-template-columns: repeat(8, minmax(0, 1fr));
  gap: 6px 10px;
  margin: 0;
  padding: 5px 12px 4px 0;
  list-style: none;
}

li {
  display: grid;
  align-content: start;
  justify-items: center;
  margin: 0;
  font-size: 0.8rem;
  line-height: 1.25;
  white-space: nowrap;
}

svg { width: 100%; height: 35px; margin-bottom: 2px }
.wall { fill: #cfe3f2 }
.heat { fill: #ff5a3c }
.door { fill: #1b172099 }
.roof { fill: currentcolor; transition: fill 0.3s }
g.cooling { color: #65728c }
span.cooling { color: var(--muted-foreground) }

@media (max-width: 1020px) {
  .scene { --ground: 206px; grid-template-columns: auto 1fr; grid-template-rows: 70px 58px 148px }
  .controls { grid-row: 1 / 3; padding-bottom: 10px }
  .weather { position: absolute; right: 0 }
  .blocks { grid-area: 3 / 1 / 4 / 3; grid-template-columns: repeat(4, minmax(0, 1fr)); padding: 4px 8px; gap: 4px 6px }
  li { font-size: 0.75rem }
}
