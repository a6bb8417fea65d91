.heading { padding: 8px 14px 11px; }
h1 { margin: 0; font: italic 600 1.5rem/1.15 var(--font-heading); white-space: nowrap; }
.date { margin: 0 0 5px; font-size: 13px; }

/* The bands are the seasons of src/life/calendar.stet. */
.year { position: relative; height: 4px; border-radius: 2px; background: linear-gradient(90deg, #c9e8a0 4%, #5fa04a 4% 82%, #d9953c 82% 93%, #c9d6ff 93%); }
.year span { position: absolute; top: -2px; width: 8px; height: 8px; margin-left: -4px; border-radius: 50%; background: white; }

.figures { width: 20.5rem; padding: 8px 12px 11px; display: grid; gap: 4px; font-size: 12px; }
.figure { display: grid; grid-template-columns: 3rem 1fr; align-items: end; }
h2 { grid-row: span 2; margin: 0; font: inherit; line-height: 1; color: var(--muted-foreground); }
.amounts { display: flex; justify-content: space-between; font-variant-numeric: tabular-nums; }
.bar { display: flex; height: 5px; border-radius: 3px; overflow: hidden; background: rgb(255 255 255 / 0.14); }
.bar div { background: currentColor; }
.amounts span { color: var(--foreground); }

@media (max-width: 680px) {
  .heading { display: grid; grid-template-columns: 1fr auto; align-items: baseline; padding: 4px 12px 8px; }
  h1 { font-size: 1.2rem; }
  .year { grid-column: span 2; }
  .figures { width: 100%; }
}
