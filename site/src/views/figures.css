.figures {
  display: grid;
  grid-template-columns: 1fr 1fr 1.15fr 1.25fr;
  gap: 10px 16px;
  margin: 0 0 10px;
}

.figures > div { display: grid; align-content: start; gap: 1px }
dd { margin: 0; font-size: 0.88rem }
dd:not(.value, .is-estimate) { color: var(--muted-foreground) }
.value { font-size: 1.55rem; font-weight: 650; line-height: 1.15; white-space: nowrap }

@media (max-width: 700px) {
  .figures { grid-template-columns: 1fr 1fr }
  .value { font-size: 1.3rem }
}
