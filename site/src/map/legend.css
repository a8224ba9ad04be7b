g { fill: var(--ink); font-size: 14.5px; }
rect { fill: var(--paper); stroke: var(--ink); }
.swatch { fill: var(--tone); }
path { stroke: #8a7350; }
.steep { stroke-width: 2; stroke-dasharray: 1.5 2.5; }
.planned { stroke: var(--route); stroke-width: 10; stroke-linecap: round; opacity: 0.35; }
