.advice { display: flex; flex-direction: column; gap: 9px; outline: none }
h2 { margin: 0; font-size: 1.15rem; line-height: 1.25 }
.note { margin: 0; color: var(--muted-foreground); font-size: 0.875rem; line-height: 1.35 }

/* While a drag holds the panel's height, the note makes room for a longer headline. */
.note { overflow: hidden }

.offers { display: grid; gap: 6px }

.offer {
  display: grid;
  grid-template-columns: 1fr auto;
  gap: 0 8px;
  padding: 7px 10px;
  border: 1px solid #ffffff26;
  border-left: 4px solid var(--offer);
  border-radius: 8px;
  text-align: start;
  line-height: 1.35;
}

.offer:hover { background: #ffffff0a }

.offer[aria-pressed="true"] {
  border-color: var(--offer);
  background: color-mix(in srgb, var(--offer) 11%, transparent);
}

.offer small { grid-column: 1 / -1; color: var(--muted-foreground); font-size: 0.82rem }
.replanning { margin-top: auto; font-weight: 400 }
