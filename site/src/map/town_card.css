aside { display: grid; gap: 2px; padding: 8px 12px; border: 1px solid var(--ink); background: var(--paper); font-size: 14px; }
.heading { display: flex; flex-wrap: wrap; justify-content: space-between; align-items: center; gap: 2px 6px; }
h2 { margin: 0; font-size: 21px; line-height: 1.1; }
svg { width: 100%; max-width: 360px; margin-top: 2px; overflow: visible; }

rect { fill: var(--tone); }
.drafted rect { fill-opacity: 0.25; stroke: var(--tone); stroke-width: 0.7; }
.grid { stroke: var(--rule); stroke-width: 0.7; }
text { fill: var(--faded-ink); font-size: 12px; }
.quiet { stroke: var(--paper); stroke-width: 9; stroke-linejoin: round; paint-order: stroke; }
path.arrival { stroke: var(--ink); stroke-width: 1.4; }
text.arrival { fill: var(--ink); font-style: italic; }
