.cloud { fill: #fffdf6; opacity: 0.85; }
.mountains { fill: #c2cdc0; }
.hills { fill: #bcc596; }
.poplar { fill: #7f9460; stroke: #5c6b43; }

.moving { animation: scroll 5s linear infinite; }
.far.moving { animation-duration: 22s; }

@keyframes scroll {
  to { translate: -700px 0; }
}

.skyline { stroke: #8a7350; stroke-width: 0.8; stroke-linejoin: round; }
.stone { fill: #ddd0b0; }
.wall-0 { fill: #f3e6c6; }
.wall-1 { fill: #e9d3a9; }
.wall-2 { fill: #ecd5bd; }
.roof { fill: #c98a63; }
.slate .roof { fill: #8b95a1; }
.windows { stroke: #a8916a; stroke-width: 8; stroke-dasharray: 5 7; }
.water { fill: #9dbfbb; stroke: none; }
.sail { fill: #fffdf6; }
.hull { fill: #6d4a2c; }

.rain { stroke: #4e6785; stroke-dasharray: 9 31; opacity: 0.6; animation: fall 0.25s linear infinite; }

/* Each drop falls to where the next one was. */
@keyframes fall {
  to { translate: -7.8px 39.2px; }
}
