.power-lane {
  position: relative;
  padding: 4px var(--gutter-end) 0 var(--gutter-start);
  border-top: 1px solid var(--line);
}

/* Nothing can be bought before the shift, so the name and the key sit there. */
.name, .keys { position: absolute; z-index: 1; left: 0 }

.name {
  top: 2px;
  width: auto;
  min-height: 0;
  padding: 0;
  font-weight: 600;
  line-height: 24px;
  text-decoration: underline dotted #ffffff55;
  text-underline-offset: 3px;
}

.name:hover { color: var(--ordered) }

.keys {
  top: 26px;
  display: flex;
  flex-wrap: wrap;
  gap: 0 8px;
  max-width: calc(var(--gutter-start) + (100% - var(--gutter-start) - var(--gutter-end)) * 4 / 15);
  margin: 0;
  padding: 0;
  list-style: none;
  font-size: 0.75rem;
  line-height: 1.35;
  color: var(--muted-foreground);
  pointer-events: none;
}

.keys li { display: flex; align-items: center; gap: 3px; margin: 0 }
.keys i { width: 9px; height: 9px }

.line { position: relative; height: 56px; cursor: pointer; user-select: none }
.line > * { position: absolute }
.window { inset-block: 0; right: 0; border-radius: 4px; background: #ffffff0d }
.past { inset-block: -4px 0; border-right: 1px solid #ffc15e99 }

/* What can still be changed is hollow, and what's firm is solid. */
.ordered { --bought: var(--ordered) }
.rushed { --bought: var(--rushed) }

.ordered, .rushed {
  outline: 1px dashed var(--bought);
  outline-offset: -1px;
  background: color-mix(in srgb, var(--bought) 16%, var(--panel));
  color: var(--bought);
}

.firm { outline: 0.5px solid var(--panel); outline-offset: -0.5px; background: var(--bought); color: #06121f }

.bar {
  z-index: 1;
  container-type: inline-size;
  display: grid;
  place-content: center;
  font-size: 0.75rem;
  font-weight: 600;
  line-height: 1;
}

@container (width < 16px) {
  span { font-size: 0 }
}

@media (max-width: 700px) {
  .name { font-size: 0.85rem }
  .keys { gap: 0 5px; font-size: 0.68rem }
}
