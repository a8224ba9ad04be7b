.map { display: block; width: 100%; background: radial-gradient(var(--land) 55%, #e7d5a8); }
.procession { pointer-events: none; filter: drop-shadow(0 0 0.5px var(--ink)) drop-shadow(0 0 2px white) drop-shadow(0 0 2px white); }
