.legend { transform: translate(506px, 32px); fill: var(--ink); font-size: 14.5px; }
rect { fill: var(--paper); stroke: var(--ink); }
.swatch { fill: var(--tone); }
path { stroke: #8a7350; }
.steep { stroke-width: 2; stroke-dasharray: 1.5 2.5; }
.planned { stroke: var(--route); stroke-width: 10; stroke-linecap: round; opacity: 0.35; }

/* On a phone it's enlarged, in the corner that the town's card has left. */
@media (width < 600px) {
  .legend { transform: translate(8px, 536px) scale(1.79); font-size: 15px; }
}
