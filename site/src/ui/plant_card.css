/* Its height is fixed, so that it never grows over the plant that the view has brought clear of it. */
.plant-card { width: 19rem; height: 12.25rem; min-height: 0; padding: 8px 12px 10px; display: flex; flex-direction: column; gap: 3px; font-size: 13px; }
header { display: flex; align-items: center; gap: 6px; }
header button:first-of-type { margin-left: auto; }
header [aria-pressed] { flex: none; padding-inline: 8px; }
header [aria-pressed="true"] { background: var(--collar); border-color: white; color: white; }

/* In a low window this scrolls, while the title and the button that closes the card stay put. */
.story { display: grid; gap: 4px; line-height: 1.35; overflow-y: auto; scrollbar-width: thin; }

/* The line about a waiting seed wraps, so the rest close up for it. */
.story:has(.waiting) { gap: 2px; line-height: 1.2; }

h2 { margin: 0; font-size: 1.25rem; }
p, dl, dd { margin: 0; }
dl { display: grid; grid-template-columns: auto 1fr; gap: 4px 10px; font: inherit; }
dt { font: inherit; color: var(--muted-foreground); }
.origin, .waiting { color: var(--shallow); }

@media (max-width: 479px) {
  .plant-card { width: auto; }
}
