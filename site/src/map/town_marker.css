.dot { fill: var(--paper); stroke: var(--ink); stroke-width: 1.6; }
.dot.city { fill: var(--ink); stroke: var(--paper); }

text { fill: var(--ink); font-size: 15px; stroke: var(--land); stroke-width: 3.5; stroke-linejoin: round; paint-order: stroke; }
text.city { font-weight: 700; }
