.chart { display: block; width: 100%; }
rect, circle { fill: currentColor; }
polyline { fill: none; stroke: currentColor; stroke-width: 2.5; vector-effect: non-scaling-stroke; stroke-linecap: round; stroke-linejoin: round; }
.casing { color: #10201e; stroke-width: 5.5; }
.almanac { width: min(58rem, 94vw); max-width: none; }
.to-come { opacity: 0.07; }
