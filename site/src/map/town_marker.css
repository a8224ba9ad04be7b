.dot { fill: var(--paper); stroke: var(--ink); stroke-width: 1.6; }
.dot.city { fill: var(--ink); stroke: var(--paper); }

text { fill: var(--ink); font-size: 15px; stroke: var(--land); stroke-width: 3.5; stroke-linejoin: round; paint-order: stroke; }
text.city { font-weight: 700; }

@media (width < 520px) {
  text { font-size: 21px; }
}

.town { cursor: pointer; outline: none; }
.ring { fill: transparent; stroke-width: 1.5; }
.town:hover .ring { stroke: var(--faded-ink); }
.town[aria-pressed="true"] .ring { stroke: var(--ink); stroke-dasharray: 4 3; }
.town:focus-visible .ring { stroke: var(--royal); stroke-width: 4; }

.excitement { fill: var(--tone); fill-opacity: 0.3; stroke: var(--tone); stroke-opacity: 0.6; }
.distrust { fill: none; stroke: var(--anger); stroke-width: 5; stroke-dasharray: 2 3; }
