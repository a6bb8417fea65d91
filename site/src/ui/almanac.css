.chart { display: block; width: 100%; max-height: 50dvh; overflow: visible; }
rect, circle { fill: currentColor; }
polyline { fill: none; stroke: currentColor; stroke-width: 2.5; vector-effect: non-scaling-stroke; stroke-linecap: round; stroke-linejoin: round; }
text { fill: currentColor; font-size: 8.5px; }
line { stroke: #10201e; stroke-width: 0.5; opacity: 0.5; }
.plants, .years { color: var(--muted-foreground); }
.casing { color: #10201e; stroke-width: 5.5; }

/* Only the pages scroll, so that Close stays in view. */
.almanac { width: min(58rem, 94vw); max-width: none; display: flex; flex-direction: column; gap: 10px; padding: 14px min(24px, 3vw); }
.almanac > * { margin: 0; }
.pages { display: grid; grid-template-columns: minmax(0, 1fr); grid-auto-rows: max-content; gap: 10px 24px; overflow-y: auto; scrollbar-width: thin; }

/* A table's box reaches this far past its text. */
.almanac > .pages { margin-inline: -10px; padding-inline: 10px; }
.pages > p, .summers { grid-column: 1 / -1; }
.to-come { opacity: 0.07; }

@media (max-width: 479px) {
  text { font-size: 10.5px; }
}

@media (min-width: 760px) {
  .pages { grid-template-columns: minmax(0, 1fr) 20rem; }
}
