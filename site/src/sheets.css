@media screen {
  .sheets { display: none; }
}

.seating-sheet { display: grid; gap: 4mm; font-size: 10pt; break-inside: avoid; }
.seating-sheet + .seating-sheet { break-before: page; }

/* This gives back the room that the note about feet takes, so that a sheet still fits a page. */
.seating-sheet.tight { gap: 2.5mm; }

header { display: flex; gap: 8mm; justify-content: space-between; padding-bottom: 2mm; border-bottom: 1px solid; }
.title { flex: 1; font-weight: 600; overflow-wrap: anywhere; }
.heading { display: flex; gap: 4mm; align-items: baseline; justify-content: space-between; }
h2 { margin: 0; font: 700 24pt var(--font-heading); }
h2.names-way { font-size: 17pt; }
.other-way { color: var(--tone-text); white-space: nowrap; }
.plan { width: 100%; height: 105mm; overflow: visible; }
.plan.with-ways { height: 85mm; }
footer { font-size: 8pt; color: var(--muted-foreground); }
.assumed-feet { margin: 0; font-weight: 600; color: var(--foreground); }
