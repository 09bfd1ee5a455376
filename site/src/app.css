.desk {
  background: none;
  max-width: 1560px;
  margin: 0 auto;
  padding: 0 16px 32px;
}

header {
  display: flex;
  flex-wrap: wrap;
  align-items: center;
  gap: 8px;
  padding: 9px 0;
}

hgroup {
  display: flex;
  flex-wrap: wrap;
  align-items: baseline;
  gap: 0 12px;
  margin-inline-end: auto;
}

h1 { font-size: 1.25rem; margin: 0 }
hgroup p { margin: 0; color: var(--muted-foreground) }
.days span { overflow: hidden; text-overflow: ellipsis }

main {
  display: grid;
  grid-template-columns: minmax(0, 1fr) 330px;
  gap: 12px;
}

main > :global(:first-child), .details { grid-column: 1 / -1 }

aside {
  display: grid;
  align-content: start;
  gap: 12px;
}

/* The plans' panel keeps its height as offers come and go, so the buttons under it stay put. Only
   a list of changes makes it taller. */
aside > :global(:first-child) { min-height: 332px }

/* During a drag the plot takes up any change in the words round it, and the browser mustn't scroll
   to follow either. These set no height on anything that holds the lanes, which would stop it from
   keeping its place when the drag ends. */
.board { display: grid; grid-template-columns: minmax(0, 1fr); align-content: start }
.timeline { display: flex; flex-direction: column }
.dragging .board { grid-template-rows: var(--timeline-height) }
.timeline > :global(:not(.lanes)) { overflow-anchor: none }

/* If the page got shorter, it would be scrolled back. */
.dragging::after { content: ""; position: absolute; top: 0; width: 1px; height: var(--page-height) }

@media (max-width: 1020px) {
  main { grid-template-columns: minmax(0, 1fr) }

  /* In one column the plans go above the chart, which shows the plan that's picked. */
  aside { display: contents }
  main > :global(:first-child), aside > :global(:first-child) { order: -1 }
  .dragging aside > :global(:first-child) { height: var(--plans-height); overflow-anchor: none }
}

/* The chart and the groups' lanes share these margins, so their clocks line up. */
.board {
  --gutter-start: 32px;
  --gutter-end: 58px;
}

@media (max-width: 700px) {
  .desk { padding-inline: 8px }
  .days { flex: 1; min-width: 0 }
  hgroup { width: 100% }
  .board { --gutter-start: 34px; --gutter-end: 0px; padding-inline: 10px }
}

.details :global([role="tabpanel"]) { padding-top: 12px }
.details :global(:is(table, thead, tr, td, th)) { background: none; white-space: normal }
