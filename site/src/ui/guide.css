.guide { width: min(38rem, 94vw); max-width: none; }
.key { display: grid; grid-template-columns: auto 1fr; gap: 8px 16px; }
.key dt { font-weight: 600; }
.key dd { margin: 0; }
