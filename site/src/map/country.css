.shallows { fill: none; stroke: #d9cfa6; stroke-width: 12; stroke-linejoin: round; }
.sea { fill: #b7cfc9; stroke: #55766f; }
.river { fill: none; stroke: #9dbfbb; stroke-width: 1.8; stroke-linecap: round; }
.peak { fill: #e6d6ac; stroke: #ab9668; stroke-linejoin: round; }
.tree { fill: #cbd0a0; stroke: #99a06c; }

.region { fill: #ab9668; font-size: 14px; font-style: italic; letter-spacing: 4px; text-anchor: middle; }
.region.water { fill: #55766f; }

.verge { fill: none; stroke: #8a7350; stroke-width: 4.4; }
.verge.steep { stroke-width: 6.5; stroke-dasharray: 1.5 2.5; }
.road { fill: none; stroke: var(--paper); stroke-width: 2.6; }
.milestone { fill: #6d5838; }
