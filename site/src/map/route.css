g { pointer-events: none; }

/* The whole group is faded, so a road that she walks twice is no darker. */
.route { fill: none; stroke: var(--route); stroke-width: 12; stroke-linecap: round; opacity: 0.35; }

circle { fill: var(--royal); stroke: var(--paper); stroke-width: 1.5; }
text { fill: white; font-size: 16px; font-weight: 700; text-anchor: middle; }
