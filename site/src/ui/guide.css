/* Only the entries scroll, or the guide would open at its end, where Close has the focus. */
.guide { width: min(38rem, 94vw); max-width: none; display: flex; flex-direction: column; gap: 10px; }
.guide > *, .entries > * { margin: 0; }
.entries { display: grid; gap: 12px; overflow-y: auto; scrollbar-width: thin; }
.key { display: grid; grid-template-columns: auto 1fr; gap: 8px 16px; }
.key dt { font-weight: 600; }
.key dd { margin: 0; }
